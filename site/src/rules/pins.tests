// Pins and pulls, on quilt 7 and in generated games.
import ./computer { Skill, chooses_to_pull }
import ./game { Game, Refusal }
import ./helpers { after }
import ./routes { distance }
import ./shops { Shop }
import ./tiling { Patch, origin }

// How far this shop's pin is from the Noodle Bar's sign, and from the Tea House's.
fn pin_steps(game: Game, shop: Shop) -> (Int, Int) {
  (distance(game.pins.of(shop), game.signs.noodles), distance(game.pins.of(shop), game.signs.tea))
}

test "a shop's own nearer word moves its pin, and its further one doesn't" {
  expect pin_steps(after("TAKEN"), :noodles) == (1, 9)
  game = after("TAKEN TELL PUPIL ANIMAL")
  expect pin_steps(game, :noodles) == (1, 9) and game.pins.tea == origin
}

test "neither a rival's word nor a lost turn beside the sign moves a pin" {
  game = after(each("HERO", "HERO - -"))
  expect game.steps_from_home(:tea) == 2
  expect game.pins.noodles == origin and game.pins.tea == origin
}

test "a tie doesn't move a pin" {
  game = after("TEN - UNION")
  expect (game.steps_from_home(:noodles), game.steps_from_home(:tea)) == (3, 10)
  expect pin_steps(game, :noodles) == (3, 8)
}

// A choice picks one of the moves, or is none to lose the turn.
test "after every turn of any game, the pins are where a plain reckoning puts them" (
  seed: u32,
  opener: Shop,
  choices: [u8?; 24],
  pulls: [Bool; 24],
) {
  set_time_limit(120s)
  var game = Game(seed, opener), landings = List<(Shop, Patch)>()
  while game.ending is none {
    if pulls[game.turns.size] and game.may_pull() {
      game.pull()
    } else if choices[game.turns.size] is some(index) {
      // Half of these are the best move for one shop or the other, so that the pins do move.
      moves =
        game.moves().sorted_by(move => distance(move.landing(), game.signs.of(Shop.all[index % 2])))
      move = moves[if index % 4 < 2 { 0 } else { index % moves.size }]
      landings.push((game.mover, move.landing()))
      game.play(move)
    } else {
      game.pass()
    }

    for shop in Shop.all {
      places = [origin] + landings.filter(it => it.0 == shop).map(it => it.1)
      expect places.min_by(place => distance(place, game.signs.of(shop))) == game.pins.of(shop)
    }
  }
}

fn steps(game: Game) -> (Int, Int) { (game.steps_from_home(:noodles), game.steps_from_home(:tea)) }

test "a pull takes the needle to the puller's own pin, and is its whole turn" {
  game = after("TAKEN TELL PUPIL ANIMAL <")
  expect steps(game) == (1, 9) and game.mover == :tea and game.turns.size == 5
  expect game.pulls_left(:noodles) == 1 and game.pulls_left(:tea) == 2
  expect steps(after("TAKEN TELL PUPIL ANIMAL < OLD")) == (4, 11)
  expect steps(after("TAKEN TELL PUPIL ANIMAL - <")) == (5, 5)
}

test "a pull needs both signs to be over eight steps away" {
  (turns, distances) = each(("", (5, 5)), ("ANKLE", (9, 8)), ("TAKEN TELL PUPIL", (7, 17)))
  var game = after(turns)
  expect steps(game) == distances
  expect game.pull() fails Refusal.may_not_pull
  expect steps(after("BEAST")) == (9, 10) and after("BEAST").may_pull()
}

test "turn 20 is the last on which to pull" {
  lost = each(17..=23)
  expect after("BEAST" + " -".repeat(lost)).may_pull() == (lost <= 18)
}

test "a pull relights the patches that it leaves, and no others, and offers a word" (seed: u32) {
  var game = Game(seed, :noodles)
  while game.turns.size < 20 and game.ending is none {
    if game.may_pull() and game.turns.size >= seed % 20 {
      before = copy game
      game.pull()
      spent = game.turns[game.turns.size - 1].spent()
      expect spent.size == distance(before.needle, game.needle) and not spent.has(game.needle)
      expect spent.all(patch => game.quilt.relit.has(patch))
      for patch in game.quilt.relit.keys() + before.quilt.relit.keys() {
        expect spent.has(patch) or game.quilt.letter(patch) == before.quilt.letter(patch)
      }

      expect game.ending is none and not game.moves().is_empty()
    } else {
      game.play(game.moves().max_by(move => move.landing().depth()) else panic("there's a move"))
    }
  }
}

test "the apprentice pulls whenever it may, and its betters unless they're nearer home" {
  (turns, distances, pulling) = each(
    ("BEAST", (9, 10), [true, true, true]),
    ("BEAST -", (9, 10), [true, false, false]),
    ("ANKLE", (9, 8), [false, false, false]),
  )
  game = after(turns)
  expect steps(game) == distances
    and Skill.all.map(skill => chooses_to_pull(game, skill)) == pulling
}

test "the tailor and the master pull when the signs are level, since level isn't nearer" {
  game = after("HUNK EGO")
  expect steps(game) == (10, 10) and chooses_to_pull(game, each(Skill.tailor, Skill.master))
}

// These were played by the version before pins. Each word depends on every relighting before it.
test "a game in which nobody pulls has the letters and the result that it always had" {
  (seed, words, distances) = each(
    (
      1,
      "OVER MENU PORE ACE NERVE PILL BAR DRAMA MANE RACE ARE TERN OFT RUE LOP FEAR TUNNEL BIN FAT EAT",
      (54, 53),
    ),
    (
      7,
      "HUNK ROD SOAK MOW EGG LORE AGO DONE CRIME NOT MOAN THEN NUT BYE AWE ANGER ARM OTHER DREAD EASE",
      (50, 50),
    ),
  )
  var game = Game(u32(seed), :noodles), sewn = List<Text>()
  for turn in 0..24 {
    if turn % 5 == 4 {
      game.pass()
    } else {
      moves = game.quilt.moves(game.needle)
      sewn.push(moves[turn % moves.size].word)
      game.play(moves[turn % moves.size])
    }
  }

  expect sewn.join(" ") == words and steps(game) == distances
}
