// A word that's being traced.
import ./game { Game }
import ./quilt { Move }
import ./routes { distance }
import ./tiling { Patch }
import ./vocabulary { Letter }

pub type Trace { moves: List<Move>, pub readonly path: List<Patch> }
  // A trace never runs into a dead end.
  claim @path.is_empty() or @moves.any(move => begins_with(move, @path))

fn begins_with(move: Move, path: [Patch]) -> Bool {
  path.size <= move.path.size and every i in 0..path.size { move.path[i] == path[i] }
}

// Where a typed word can be spelled two ways, the one that ends nearer home comes first.
pub fn Trace.new(game: Game) -> Trace {
  if game.ending is not none { return Trace { moves: [], path: [] } }
  home = game.signs.of(game.mover)
  Trace {
    moves: game.quilt.moves(game.needle).sorted_by(move => distance(move.landing(), home)),
    path: [],
  }
}

pub fn Trace.letters(self) -> Text {
  move = @moves.first_where(move => begins_with(move, @path)) else return ""
  move.word.first_bytes(@path.size)
}

pub fn Trace.finished_move(self) -> Move? { @moves.first_where(move => move.path == @path) }

// The patches that can come next, on the way to a whole word.
pub fn Trace.continuations(self) -> List<Patch> {
  var patches = List<Patch>()
  for move in @moves {
    next = move.path.get(@path.size) else continue
    if begins_with(move, @path) and not patches.has(next) { patches.push(next) }
  }

  patches
}

// Replaces the path, unless no word begins that way.
pub fn Trace.follow(edit self, path: [Patch]) -> Bool {
  if not path.is_empty() and not @moves.any(move => begins_with(move, path)) { return false }
  @path = path
  true
}

pub fn Trace.cut_to(edit self, size: Size) { _ = @follow(copy @path[..min(size, @path.size)]) }

// Two patches may bear the same letter, so a later one can move the whole trace to another path.
pub fn Trace.type_letter(edit self, letter: Letter) -> Bool {
  typed = concat([@letters(), [letter]])
  fitting = @moves.filter(move => move.word.bytes.starts_with(typed))
  move =
    fitting.first_where(move => begins_with(move, @path)) else fitting.first() else return false
  @follow(move.path[..typed.size])
}
