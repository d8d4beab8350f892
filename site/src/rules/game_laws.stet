// What follows from the game's rules, and then the definitions and lemmas that its claims use. A
// definition that looks like a copy of the code is kept apart on purpose, so that a slip in one
// isn't also in the other.
part of game

// Nobody is robbed at closing time: every path to the loser's sign is longer than the winner's.
pub proof fn the_loser_had_further_to_go(game: Game, winner: Shop, path: [Patch]) {
  require game.ending == Ending.nearer_at_closing(winner)
  require leads(game.needle, path, game.signs.of(winner.rival()))

  spec way_home = route(game.needle, game.signs.of(winner))
  claim leads(game.needle, way_home, game.signs.of(winner)) and way_home.size < path.size

  no_path_is_shorter_than_the_distance(game.needle, path, game.signs.of(winner.rival()))
}

// A word that either shop has sewn is never accepted again, along any path.
pub proof fn no_word_is_accepted_twice(game: Game, turn: Turn, move: Move) {
  require game.repeats_barred != :not_yet, game.turns.has(turn), turn.sews(move.word)
  claim not game.accepts(move)
}

// The computer gives up no win by pulling.
pub proof fn no_word_ends_a_game_that_allows_a_pull(game: Game, move: Move) {
  require game.may_pull(), game.accepts(move)
  claim game.ending_after(move) is none

  no_word_has_over_eight_letters(move.word)
  a_path_goes_no_further_than_its_steps(game.needle, move.path, move.landing())
}

// Where this turn left the needle.
spec fn Turn.to(self) -> Patch {
  match @deed {
    :sewed(move) => move.path.last() else @from
    :pulled(pin) => pin
    :ran_out_of_time => @from
  }
}

spec fn Turn.sews(self, word: Str) -> Bool { @deed is :sewed(move) and move.word == word }

// Whether no earlier turn sewed this turn's word.
spec fn is_new_at(at: Int, turns: [Turn]) -> Bool {
  require 0 <= at < turns.size

  every earlier in 0..at {
    not (turns[at].deed is :sewed(move) and turns[earlier].sews(move.word))
  }
}

spec fn pulls_made(shop: Shop, turns: [Turn]) -> Int {
  turns.count(turn => turn.shop == shop and turn.deed is :pulled(_))
}

// Where the needle began, and where each of this shop's words ended, earliest first.
spec fn places_reached(shop: Shop, turns: [Turn]) -> [Patch] {
  [origin]
    + turns.filter(turn => turn.shop == shop and turn.deed is :sewed(_)).map(turn => turn.to())
}

// Whether `pin` is the first of the places that are nearest to `sign`.
spec fn is_first_nearest(pin: Patch, places: [Patch], sign: Patch) -> Bool {
  any at in 0..places.size {
    places[at] == pin
      and (every i in 0..at { steps_between(pin, sign) < steps_between(places[i], sign) })
      and every place in places { steps_between(pin, sign) <= steps_between(place, sign) }
  }
}

spec fn is_pinned_rightly(pin: Patch, shop: Shop, turns: [Turn], sign: Patch) -> Bool {
  opaque

  is_first_nearest(pin, places_reached(shop, turns), sign)
}

proof fn only_a_nearer_word_moves_a_pin(
  pin: Patch,
  shop: Shop,
  turns: [Turn],
  sign: Patch,
  turn: Turn,
) {
  require is_pinned_rightly(pin, shop, turns, sign)

  spec is_own_word = turn.shop == shop and turn.deed is :sewed(_)
  spec moves = is_own_word and steps_between(turn.to(), sign) < steps_between(pin, sign)
  claim is_pinned_rightly(if moves { turn.to() } else { pin }, shop, turns + [turn], sign)

  places = places_reached(shop, turns)
  prove places_reached(shop, turns + [turn])
    == if is_own_word { places + [turn.to()] } else { places }
}

spec fn pin_after(pin: Patch, shop: Shop, sign: Patch, turn: Turn) -> Patch {
  is_own_word = turn.shop == shop and turn.deed is :sewed(_)
  if is_own_word and steps_between(turn.to(), sign) < steps_between(pin, sign) {
    turn.to()
  } else {
    pin
  }
}

proof fn pins_after(pins: Pins, turns: [Turn], signs: Signs, turn: Turn) {
  require every shop: Shop {
    is_pinned_rightly(pins.of(shop), shop, turns, signs.of(shop))
  }

  claim every shop: Shop {
    is_pinned_rightly(
      pin_after(pins.of(shop), shop, signs.of(shop), turn),
      shop,
      turns + [turn],
      signs.of(shop),
    )
  }

  only_a_nearer_word_moves_a_pin(pins.noodles, :noodles, turns, signs.noodles, turn)
  only_a_nearer_word_moves_a_pin(pins.tea, :tea, turns, signs.tea, turn)
}

// This is why a word can always be laid along the way of a pull.
proof fn a_shortest_path_is_a_trail(from: Patch, path: [Patch], to: Patch) {
  require is_in_range(from), is_in_range(to), leads(from, path, to)
  require path.size == steps_between(from, to), not path.is_empty()
  claim is_trail(from, path)

  prove every later in 0..path.size { path[later] != from } by {
    a_shortest_path_never_returns(from, path, to, 0, later)
  }

  prove every later in 0..path.size {
    every earlier in 0..later { path[earlier] != path[later] }
  } by {
    a_shortest_path_never_returns(from, path, to, earlier + 1, later)
  }
}
