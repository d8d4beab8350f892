// Pins, on quilt 7 and in generated games.
import ./game { Game }
import ./routes { distance }
import ./shops { Shop }
import ./tiling { Patch, origin }

// Plays each word on the path that typing gives it. A dash loses a turn.
fn after(turns: Str) -> Game {
  var game = Game(7, :noodles)
  for word in turns.words() {
    if word == "-" {
      game.pass()
    } else {
      home = game.signs.of(game.mover)
      paths = game.moves().filter(move => move.word == word)
      game.play(paths.min_by(move => distance(move.landing(), home)) else panic("it's there"))
    }
  }

  game
}

// How far this shop's pin is from the Noodle Bar's sign, and from the Tea House's.
fn pin_steps(game: Game, shop: Shop) -> (Int, Int) {
  (distance(game.pins.of(shop), game.signs.noodles), distance(game.pins.of(shop), game.signs.tea))
}

test "a shop's own nearer word moves its pin, and its further one doesn't" {
  expect pin_steps(after("TAKEN"), :noodles) == (1, 9)
  game = after("TAKEN TELL PUPIL ANIMAL")
  expect pin_steps(game, :noodles) == (1, 9) and game.pins.tea == origin
}

test "neither a rival's word nor a lost turn beside the sign moves a pin" {
  game = after(each("HERO", "HERO - -"))
  expect game.steps_from_home(:tea) == 2
  expect game.pins.noodles == origin and game.pins.tea == origin
}

test "a tie doesn't move a pin" {
  game = after("TEN - UNION")
  expect (game.steps_from_home(:noodles), game.steps_from_home(:tea)) == (3, 10)
  expect pin_steps(game, :noodles) == (3, 8)
}

// A choice picks one of the moves, or is none to lose the turn.
test "after every turn of any game, the pins are where a plain reckoning puts them" (
  seed: u32,
  opener: Shop,
  choices: [u8?; 24],
) {
  set_time_limit(120s)
  var game = Game(seed, opener), landings = List<(Shop, Patch)>()
  while game.ending is none {
    if choices[game.turns.size] is some(index) {
      // Half of these are the best move for one shop or the other, so that the pins do move.
      moves =
        game.moves().sorted_by(move => distance(move.landing(), game.signs.of(Shop.all[index % 2])))
      move = moves[if index % 4 < 2 { 0 } else { index % moves.size }]
      landings.push((game.mover, move.landing()))
      game.play(move)
    } else {
      game.pass()
    }

    for shop in Shop.all {
      places = [origin] + landings.filter(it => it.0 == shop).map(it => it.1)
      expect places.min_by(place => distance(place, game.signs.of(shop))) == game.pins.of(shop)
    }
  }
}
