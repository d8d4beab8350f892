// A word that's being traced.
import ./game { Game }
import ./quilt { Move, are_distinct }
import ./routes { distance }
import ./tiling { Patch }
import ./vocabulary { Letter, every_letter_has_a_key, is_word }

part trace_laws

pub type Trace { pub readonly moves: List<Move>, pub readonly path: List<Patch> }
  // A trace never runs into a dead end.
  claim @path.is_empty() or @moves.any(move => begins_with(move, @path))
  // Each patch of a move has one capital, and has the same one in every move.
  claim every move in @moves { has_a_key_for_each_patch(move) }
  claim every a in @moves {
    every b in @moves { agree_on_letters(a, b) }
  }
  claim every pub method { @moves == old @moves }

// Whether this trace offers just the moves that the game now accepts.
pub spec fn Trace.is_for(self, game: Game) -> Bool {
  (every move in @moves { game.accepts(move) })
    and (every move: Move {
      if game.accepts(move) { @moves.has(move) }
    })
    and @moves.is_empty() == (game.ending is not none)
}

fn begins_with(move: Move, path: [Patch]) -> Bool {
  claim result == path.is_prefix_of(move.path)

  path.size <= move.path.size and every i in 0..path.size { move.path[i] == path[i] }
}

// The moves that end nearest home come first, so a typed letter goes their way if it has a choice.
pub fn Trace.new(game: Game) -> Trace {
  claim result.is_for(game) and result.path.is_empty()

  prove every move: Move {
    if game.accepts(move) { has_a_key_for_each_patch(move) }
  } by {
    every_letter_has_a_key(move.word)
  }

  prove every a: Move {
    every b: Move {
      if game.accepts(a) and game.accepts(b) { agree_on_letters(a, b) }
    }
  }

  home = game.signs.of(game.mover)
  Trace { moves: game.moves().sorted_by(move => distance(move.landing(), home)), path: [] }
}

pub fn Trace.letters(self) -> Text {
  claim result.size == @path.size
  claim every move in @moves {
    if begins_with(move, @path) { result.bytes.is_prefix_of(move.word.bytes) }
  }

  move = @moves.first_where(move => begins_with(move, @path)) else return ""
  move.word.first_bytes(@path.size)
}

pub fn Trace.finished_move(self) -> Move? {
  claim match result {
    some(move) => @moves.has(move) and move.path == @path
    none => every move in @moves { move.path != @path }
  }

  @moves.first_where(move => move.path == @path)
}

// The patches that can come next, on the way to a whole word.
pub fn Trace.continuations(self) -> List<Patch> {
  claim every move in @moves {
    if begins_with(move, @path) and move.path.size > @path.size {
      result.has(move.path[@path.size])
    }
  }

  claim every patch in result {
    any move in @moves {
      begins_with(move, @path) and move.path.get(@path.size) == patch
    }
  }

  claim are_distinct(result)

  var patches = List<Patch>()
  for move in @moves {
    next = move.path.get(@path.size) else continue
    if begins_with(move, @path) and not patches.has(next) { patches.push(next) }
  }

  patches
}

// Replaces the path, unless no word begins that way.
pub fn Trace.follow(edit self, path: [Patch]) -> Bool {
  claim result == (path.is_empty() or any move in @moves { begins_with(move, path) })
  claim if result { @path == path } else { @path == old @path }

  if not path.is_empty() and not @moves.any(move => begins_with(move, path)) { return false }
  @path = path
  true
}

pub fn Trace.cut_to(edit self, size: Size) {
  claim @path == (old @path)[..min(size, old @path.size)]

  _ = @follow(copy @path[..min(size, @path.size)])
}

// Two patches may bear the same letter, so a later one can move the whole trace to another path.
pub fn Trace.type_letter(edit self, letter: Letter) -> Bool {
  spec wanted = (old self).letters().bytes + [letter]
  claim result == any move in @moves { wanted.is_prefix_of(move.word.bytes) }
  claim if result { @letters().bytes == wanted } else { @path == old @path }

  typed = concat([@letters(), [letter]])
  fitting = @moves.filter(move => move.word.bytes.starts_with(typed))
  move =
    fitting.first_where(move => begins_with(move, @path)) else fitting.first() else return false
  @follow(move.path[..typed.size])
}

// Moves the letters to the next path that bears them, and from the last path back to the first.
pub fn Trace.switch_path(edit self) {
  spec was = old self
  spec choices = paths_bearing(was.moves, was.letters())
  claim @letters().bytes == was.letters().bytes
  claim every i, path in choices {
    if path == was.path { @path == (choices.get(i + 1) else choices[0]) }
  }

  paths = paths_bearing(@moves, @letters())
  index = paths.find(@path) else return
  _ = @follow(paths.get(index + 1) else paths[0])
}

// The paths that the traced word lies along. There are none until it's whole.
pub fn Trace.paths_of_word(self) -> List<List<Patch>> {
  move = @finished_move() else return []
  paths_bearing(@moves, move.word)
}

// The first used word, in alphabetical order, that this path leads to.
pub fn used_word_along(game: Game, path: [Patch]) -> Text? {
  claim every move in game.used_moves() {
    if path.is_prefix_of(move.path) { result is some(word) and word <= move.word }
  }

  claim if result is some(word) {
    any move in game.used_moves() { path.is_prefix_of(move.path) and move.word == word }
  }

  game.used_moves().filter(move => begins_with(move, path)).map(move => move.word).min()
}

// The first used word, in alphabetical order, that these letters lead to along any path.
pub fn used_word_beginning(game: Game, letters: Str) -> Text? {
  claim every move in game.used_moves() {
    if move.word.starts_with(letters) { result is some(word) and word <= move.word }
  }

  claim if result is some(word) {
    word.starts_with(letters) and any move in game.used_moves() { move.word == word }
  }

  game.used_moves().map(move => move.word).filter(word => word.starts_with(letters)).min()
}

// Each path on which a move begins with these letters.
fn paths_bearing(moves: [Move], letters: [Letter]) -> List<List<Patch>> {
  proved require every move in moves { move.word.size == move.path.size }
  claim every move in moves {
    if letters.is_prefix_of(move.word.bytes) { result.has(move.path[..letters.size]) }
  }

  claim every path in result {
    any move in moves {
      letters.is_prefix_of(move.word.bytes) and path == move.path[..letters.size]
    }
  }

  claim every later in 0..result.size {
    every earlier in 0..later { result[earlier] != result[later] }
  }

  var paths = List<List<Patch>>()
  for move in moves {
    if not move.word.bytes.starts_with(letters) { continue }
    path: List<Patch> = move.path[..letters.size]
    if not paths.has(path) { paths.push(path) }
  }

  paths
}
