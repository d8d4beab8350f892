import ./helpers { after }
import ./routes

fn is_same(replayed: Game?, game: Game) -> Bool {
  other = replayed else return false
  (other.quilt, other.signs, other.pins, other.needle, other.mover, other.turns, other.ending)
    == (game.quilt, game.signs, game.pins, game.needle, game.mover, game.turns, game.ending)
}

// A choice picks one of a person's moves, or is none to lose the turn. One in three is a
// pull, if that's allowed.
fn take_turn(edit game: Game, rival: Skill?, choice: u8?) {
  if game.mover == :tea and rival is some(skill) {
    return if chooses_to_pull(game, skill) { game.pull() } else { game.play(reply(game, skill)) }
  }

  if game.may_pull() and choice is some(index) and index % 3 == 0 { return game.pull() }
  moves = game.moves()
  if choice is some(index) { game.play(moves[index % moves.size]) } else { game.pass() }
}

test "after every turn of any game, its transcript plays back to the very same game" (
  seed: u32,
  opener: Shop,
  rival: Skill?,
  choices: [u8?; 24],
) {
  set_time_limit(120s)
  var game = Game(seed, opener)
  while game.ending is none {
    transcript = json.decode<Transcript>(json.encode(Transcript(game)))
    var replayed = transcript.replay(rival) else panic("it plays back")
    expect is_same(replayed, game)

    // They go on alike too, with the same relit letters.
    choice = choices[game.turns.size]
    take_turn(edit game, rival, choice)
    take_turn(edit replayed, rival, choice)
    expect is_same(replayed, game)
  }

  expect Transcript(game).replay(rival) is none
}

test "a word is refused unless it's known, and lies along its path" {
  her = Sewn { word: "HER", sides: [0, 3, 1] }
  sound = Transcript {
    seed: 7,
    opener: :noodles,
    turns: [:sewed(her)],
    turns_before_pulls: 0,
    turns_allowing_repeats: 0,
  }

  expect is_same(sound.replay(none), after("HER"))

  sewn = each(
    Sewn { ..her, word: "ZOO" },
    Sewn { ..her, word: "her" },
    Sewn { ..her, sides: [0, 3, 2] },
    Sewn { ..her, sides: [0, 3, 5] },
    Sewn { word: "HE", sides: [0, 3] },
    Sewn { word: "", sides: [] },
  )
  expect Transcript { ..sound, turns: [:sewed(sewn)] }.replay(none) is none
}

test "a game doesn't come back after closing time" {
  lost = each(23, 24, 25, 100_000)
  game =
    Transcript { ..Transcript(Game(7, :tea)), turns: List.filled(lost, Entry.lost) }.replay(none)
  expect (game is none) == (lost > 23)
}

test "a friend could have sewn another word than the master, or lost the turn" {
  var game = after("HER")
  if each(true, false) {
    game.play(game.moves().first_where(move => move.word != "OWE") else panic("there's another"))
  } else {
    game.pass()
  }

  expect is_same(Transcript(game).replay(none), game) and Transcript(game).replay(:master) is none
}

test "a game whose quilt gave way to the next is written down as the next" {
  game = Game(102_244_178, each(Shop.noodles, Shop.tea))
  expect Transcript(game).seed == 102_244_179 and is_same(Transcript(game).replay(none), game)
  expect Transcript { ..Transcript(game), seed: 102_244_178 }.replay(none) is none
}

const beast = Entry.sewed(Sewn { word: "BEAST", sides: [1, 3, 2, 2, 3] })

fn on_quilt_7(turns: List<Entry>, turns_before_pulls: Size = 0) -> Transcript {
  Transcript {
    seed: 7,
    opener: :noodles,
    turns,
    turns_before_pulls,
    turns_allowing_repeats: turns_before_pulls,
  }
}

test "a pull plays back just if it was allowed" {
  expect on_quilt_7([beast, :pulled]).replay(none)?.pulls_left(:tea) == 1
  expect on_quilt_7([:pulled]).replay(none) is none
  expect on_quilt_7([beast, :pulled, :pulled]).replay(none) is none
  lost = each(18, 19)
  late = on_quilt_7([beast] + List.filled(lost, Entry.lost) + [Entry.pulled])
  expect (late.replay(none) is none) == (lost == 19)
}

test "the computer pulled just when it would have, unless there were no pulls yet" {
  apt = Entry.sewed(Sewn { word: "APT", sides: [0, 0, 0] })
  expect on_quilt_7([beast, :pulled]).replay(:apprentice) is not none
  expect on_quilt_7([beast, apt], turns_before_pulls: each(0, 1)).replay(:apprentice) is none
  expect on_quilt_7([beast, apt], turns_before_pulls: 2).replay(:apprentice) is not none
  expect on_quilt_7([beast, :lost], turns_before_pulls: 2).replay(:apprentice) is none

  // This leaves the Tea House nearer, by 9 to 10.
  var game = Game(7, :noodles)
  game.play(
    game.moves()
        .filter(move => move.word == "ANKLE")
        .max_by(move => routes.distance(move.landing(), game.signs.noodles))
      else panic("it's there")
  )
  game.pull()
  expect Transcript(game).replay(:apprentice) is not none
    and Transcript(game).replay(:tailor) is none
}

test "nobody pulled before there were pulls, and no turn that's still to come was played then" {
  expect on_quilt_7([beast, :pulled], turns_before_pulls: 1).replay(none) is not none
  expect on_quilt_7([beast, :pulled], turns_before_pulls: 2).replay(none) is none
  expect on_quilt_7([beast], turns_before_pulls: 2).replay(none) is none
}

test "an older game comes back whichever words it had, and goes on alike through later reloads" (
  seed: u32,
  opener: Shop,
  rival: Skill?,
  choices: [u8?; 24],
  older_turns: u8,
) {
  set_time_limit(120s)
  var older = Game(seed, opener, is_older: true)
  older.allow_pulls()
  while older.ending is none and older.turns.size < older_turns % 24 {
    take_turn(edit older, rival, choices[older.turns.size])
  }

  if older.ending is not none { return }
  var game = Transcript(older).replay(rival) else panic("it plays back")
  expect game.turns == older.turns and not game.moves().is_empty()
  sewn =
    older.turns.filter_map(turn => if turn.deed is :sewed(move) { some(move.word) } else { none })
  unused = older.moves().filter(move => not sewn.has(move.word))
  expect unused.is_empty() or (is_same(game, older) and game.moves() == unused)

  for _ in 0..3 {
    if game.ending is none { take_turn(edit game, rival, choices[game.turns.size]) }
  }

  expect game.ending is not none or is_same(Transcript(game).replay(rival), game)
}

test "a game that took up each rule on a different turn is written down so, and plays back" (
  seed: u32,
  rival: Skill?,
  choices: [u8?; 12],
  without_pulls: u8,
  with_repeats: u8,
) {
  set_time_limit(120s)
  (pulls_at, barred_at) = (without_pulls % 6, without_pulls % 6 + with_repeats % 6)
  var game = Game(seed, :noodles, is_older: true)
  for at, choice in choices {
    if at == pulls_at { game.allow_pulls() }
    if at == barred_at { game.bar_repeats() }
    expect at >= pulls_at or not game.may_pull()
    take_turn(edit game, rival, choice)
    if game.ending is not none { return }
  }

  transcript = Transcript(game)
  expect transcript.turns_before_pulls == pulls_at
    and transcript.turns_allowing_repeats == barred_at
  expect is_same(transcript.replay(rival), game)
}

test "an older game that offers only used words is relit behind the needle, even after lost turns" {
  var older = after("ASH OUR", seed: 3224, allows_repeats: true)
  expect older.moves().map(move => move.word) == ["ASH"]
  for _ in 0..each(0, 1, 21) { older.pass() }
  var game = Transcript(older).replay(none) else panic("it plays back")
  expect not game.moves().is_empty() and game.moves().all(move => move.word is not "ASH" | "OUR")
  for patch in game.quilt.relit.keys() {
    expect older.turns[1].spent().has(patch)
      or game.quilt.letter(patch) == older.quilt.letter(patch)
  }

  game.play(game.moves()[0])
  expect game.ending is not none or is_same(Transcript(game).replay(none), game)
}

test "a word plays back a second time just in a turn that allowed repeats" {
  var transcript = Transcript(after("ASH OUR ASH", seed: 3224, allows_repeats: true))
  transcript.turns_allowing_repeats = each(0..=4)
  expect (transcript.replay(none) is not none) == (transcript.turns_allowing_repeats == 3)
}

test "words weren't used up before there were pulls" {
  var transcript = on_quilt_7([beast], turns_before_pulls: 1)
  transcript.turns_allowing_repeats = 0
  expect transcript.replay(none) is none
}
