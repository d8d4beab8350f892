// Words that are used up.
import ./computer { Skill, reply }
import ./game { Game, Refusal }
import ./helpers { after }
import ./shops { Shop }

fn on_offer(game: Game) -> Set<Text> { Set.of(game.moves().map(move => move.word)) }

test "a word that either shop has sewn is refused along every path, even after a lost turn" {
  (turns, word, paths) =
    each(("BEE ONE", "ONE", 1), ("BEE ROW", "BEE", 1), ("HUNK EASE", "EASE", 2))
  var game = after(turns + each("", " -"))
  moves = game.quilt.moves(game.needle).filter(move => move.word == word)
  expect moves.size == paths and not on_offer(game).has(word)
  for move in moves { expect game.play(move) fails Refusal.used_up }
}

test "only the very same word is used up" {
  expect on_offer(after("BEE ROW")).has("BEER") and on_offer(after("HUNK RODE")).has("ROD")
}

test "the master doesn't answer LOG with LOG" {
  expect reply(after("LOG", seed: 334), :master).word == "LOB"
}

// Relighting once left only used words after each of these.
test "a word or a pull that leaves only used words has its spent patches relit again" {
  (seed, turns) = each(
    (3224, "ASH OUR"),
    (2664, "RIM TIN OAT EWE MAR"),
    (4841, "AMID EEL OBOE SEW VIA URN"),
    (4469, "OUR EPIC WITH ADD HOG HASH SODA MISS ORAL TUNE SOB LED <"),
  )
  (before, game) = (after(turns.cut_last(' ').0, seed: u32(seed)), after(turns, seed: u32(seed)))
  expect not game.moves().is_empty()
    and game.moves().all(move => not turns.words().list().has(move.word))
  spent = game.turns[game.turns.size - 1].spent()
  for patch in game.quilt.relit.keys() {
    expect spent.has(patch) or game.quilt.letter(patch) == before.quilt.letter(patch)
  }
}

// A choice picks one of the shortest words, which repeat most, or is none to lose the turn.
test "every turn of any game offers just the quilt's words that nobody has sewn, and has some" (
  seed: u32,
  opener: Shop,
  rival: Skill?,
  choices: [u8?; 24],
) {
  set_time_limit(120s)
  var game = Game(seed, opener), sewn = Set<Text>()
  while game.ending is none {
    moves = game.quilt.moves(game.needle).filter(move => not sewn.has(move.word))
    expect game.moves() == moves and not moves.is_empty()
    index = choices[game.turns.size] else {
      game.pass()
      continue
    }

    if game.may_pull() and index % 3 == 0 {
      game.pull()
      continue
    }

    move = if game.mover == :tea and rival is some(skill) {
      reply(game, skill)
    } else {
      moves.sorted_by(move => move.word.size)[index % min(4, moves.size)]
    }

    expect not sewn.has(move.word)
    sewn.add(move.word)
    game.play(move)
  }
}
