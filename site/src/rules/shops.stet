// The two rivals, and where their signs and pins are.
import json { Json }
import random { Rng }
import ./quilt { Move, Quilt }
import ./routes { distance, walk }
import ./tiling { Patch, Side, origin }

pub table Shop | title: Str {
  noodles      | "Noodle Bar"
  tea          | "Tea House"
}

Shop is Json

pub table Shop.rival(self) -> Shop {
  :noodles => :tea
  :tea     => :noodles
}

pub data Signs { noodles: Patch, tea: Patch }

pub fn Signs.of(self, shop: Shop) -> read Patch {
  match shop {
    :noodles => @noodles
    :tea => @tea
  }
}

pub spec fn Signs.are_missed_by(self, move: Move) -> Bool {
  move.path.last() != @noodles and move.path.last() != @tea
}

pub data Pins { noodles: Patch, tea: Patch }

pub fn Pins.of(self, shop: Shop) -> edit Patch {
  match shop {
    :noodles => @noodles
    :tea => @tea
  }
}

// This shop's word has ended on `landing`.
pub fn Pins.advance(edit self, shop: Shop, landing: Patch, signs: Signs) {
  edit pin = @of(shop)
  if distance(landing, signs.of(shop)) < distance(pin, signs.of(shop)) { pin = landing }
}

// After two straight steps, each of these leads to a patch that's five steps from the origin.
const last_turns: [[Side; 3]; 8] = [
  [1, 2, 3],
  [1, 3, 1],
  [1, 3, 2],
  [2, 1, 3],
  [2, 3, 1],
  [3, 1, 2],
  [3, 1, 3],
  [3, 2, 1],
]

// Hangs the signs exactly opposite each other, and out of reach of the first word. A very few
// quilts leave no room for that.
pub fn hang_signs(quilt: Quilt, edit rng: Rng) -> Signs? {
  claim if result is some(signs) {
    signs.noodles.steps_out() <= 5 and signs.tea.steps_out() <= 5
  }

  claim every move: Move {
    if result is some(signs) and quilt.allows(origin, move) { signs.are_missed_by(move) }
  }

  var choices = last_turns.map(turns => Signs {
    noodles: walk([2, 2, turns[0], turns[1], turns[2]]),
    tea: walk([0, 2, turns[0], turns[1], turns[2]]),
  })

  rng.shuffle(edit choices)
  in_reach = quilt.moves(origin).map(move => move.landing())
  choices.first_where(signs => not in_reach.has(signs.noodles) and not in_reach.has(signs.tea))
}
