// A game from its first turn to its last.
//
// The claims spell out 2, 8, 20 and 24, as README.md does, though the code has names for them. If
// they used the names, a wrong constant would change the claim along with the code, and still
// prove.
import random
import ./promise { Promise }
import ./quilt { Move, Quilt, are_distinct, is_trail }
import ./relight { relight }
import ./routes {
  a_path_goes_no_further_than_its_steps, distance, steps_between, is_in_range, leads,
  no_path_is_shorter_than_the_distance, route, walk, no_detour_is_shorter,
  a_shortest_path_never_returns, two_patches_are_no_further_apart_than_by_the_origin,
}
import ./shops { Pins, Shop, Signs, hang_signs }
import ./tiling { Patch, neighbors_are_mutual, origin }
import ./vocabulary { no_word_has_over_eight_letters }

part game_laws

// The shops close after this many turns, which settles a stalemate.
pub const turn_limit = 24

// A shop may pull this many times, until this turn, once both signs are over this many steps away.
const pulls_a_game = 2
pub const last_turn_to_pull = 20
pub const lost_beyond = 8

pub type Deed = sewed(Move) | pulled(pin: Patch) | ran_out_of_time
pub data Turn { shop: Shop, from: Patch, deed: Deed }

pub fn Turn.spent(self) -> List<Patch> {
  path = match @deed {
    :sewed(move) => move.path
    :pulled(pin) => route(@from, pin)
    :ran_out_of_time => return []
  }

  [@from] + path[..path.size - 1]
}

// When a rule came into a game. There weren't always pulls, and words weren't always used up. A
// game that was kept before such a rule is played back without it, and takes it up after those
// turns.
pub type Onset = not_yet | after(turns: Size)

fn used_words(turns: [Turn], repeats_barred: Onset) -> List<Text> {
  claim result.size <= turns.size
  claim every word: Text {
    result.has(word) == (repeats_barred != :not_yet and any turn in turns { turn.sews(word) })
  }

  if repeats_barred == :not_yet { return [] }
  turns.filter_map(turn => if turn.deed is :sewed(move) { some(move.word) } else { none })
}

pub type Ending = landed(Shop) | nearer_at_closing(Shop) | level_at_closing
pub type Refusal = game_over | not_playable | used_up | may_not_pull

pub fn Ending.winner(self) -> Shop? {
  claim every shop: Shop {
    (result == shop) == (self == Ending.landed(shop) or self == Ending.nearer_at_closing(shop))
  }

  match self {
    :landed(shop) | :nearer_at_closing(shop) => shop
    :level_at_closing => none
  }
}

pub type Game {
  pub readonly quilt: Quilt,
  pub readonly signs: Signs,
  pub readonly pins: Pins,
  pub readonly needle: Patch,
  pub readonly mover: Shop,
  pub readonly turns: List<Turn>,
  pub readonly ending: Ending?,
  pub readonly pulls_allowed: Onset,
  pub readonly repeats_barred: Onset,
  promise: Promise,
}
  // Every turn offers a playable word.
  claim @quilt.allows(@needle, @promise.move)
    and not used_words(@turns, @repeats_barred).has(@promise.move.word)
  // No word is in the record twice, unless it was repeated before words were used up.
  claim if @repeats_barred is :after(older) {
    older <= @turns.size and every later in older..@turns.size { is_new_at(later, @turns) }
  }
  // A rule that has come into a game stays.
  claim every pub method {
    old @repeats_barred == :not_yet or @repeats_barred == old @repeats_barred
  }
  claim every pub method {
    old @pulls_allowed == :not_yet or @pulls_allowed == old @pulls_allowed
  }
  // Another word can always be laid behind the needle.
  claim (if is_trail(@needle, @promise.spent) returns answer { answer })
    and @promise.spent.size >= 3
  // The shops close on the 24th turn and no sooner. Then the nearer sign wins, or it's a draw.
  claim match @ending {
    none => @turns.size < 24
    some(:landed(shop)) => @turns.size <= 24 and @needle == @signs.of(shop)
    some(:nearer_at_closing(shop)) => @turns.size == 24
      and steps_between(@needle, @signs.of(shop)) < steps_between(@needle, @signs.of(shop.rival()))
    some(:level_at_closing) => @turns.size == 24
      and steps_between(@needle, @signs.noodles) == steps_between(@needle, @signs.tea)
  }
  // The record has no gaps: the shops alternate, and each turn starts where the last one ended.
  claim every i in 1..@turns.size {
    @turns[i].shop != @turns[i - 1].shop and @turns[i].from == @turns[i - 1].to()
  }
  claim if @turns.last() is some(turn) { @mover != turn.shop and @needle == turn.to() }
  // A pin marks the nearest that its shop's own words have come, and a tie doesn't move it.
  claim every shop: Shop {
    is_pinned_rightly(@pins.of(shop), shop, @turns, @signs.of(shop))
  }
  // So a pin is never further from home than the needle began.
  claim every shop: Shop { steps_between(@pins.of(shop), @signs.of(shop)) <= 5 }
  // Nobody pulls more than twice.
  claim every shop: Shop { pulls_made(shop, @turns) <= 2 }
  // A game stays where distances are proved right.
  claim @needle.steps_out() <= 8 * @turns.size
  claim every shop: Shop { @pins.of(shop).steps_out() <= 8 * @turns.size }
  claim is_in_range(@signs.noodles) and is_in_range(@signs.tea)
  claim every pub method { @signs == old @signs }

// These patches are relit before the first turn, so that it's sure of a word as later turns are.
const opening_trail: List<Patch> = route(origin, walk([1, 2, 1]))
const opening_is_a_trail: Bool = is_trail(origin, opening_trail) and opening_trail.size == 3

// An older game begins without pulls, and with no word used up.
pub fn Game.new(seed: u32, opener: Shop, is_older: Bool = false) -> Game {
  claim result.needle == origin and result.mover == opener
  claim result.turns.is_empty() and result.ending is none
  claim result.repeats_barred == if is_older { Onset.not_yet } else { Onset.after(0) }
  claim result.pulls_allowed == result.repeats_barred

  // Nobody loses before they've had a turn.
  claim every move: Move {
    if result.accepts(move) { result.signs.are_missed_by(move) }
  }

  var quilt = Quilt { seed }, rng = random.new(seed)
  prove opening_is_a_trail
  promised = relight(edit quilt, origin, opening_trail, [], edit rng)
  signs = hang_signs(quilt, edit rng) else return Game(seed +% 1, opener, is_older: is_older)
  onset: Onset = if is_older { :not_yet } else { :after(0) }
  pins = Pins { noodles: origin, tea: origin }

  // Each pin starts within five steps of its sign.
  proof {
    two_patches_are_no_further_apart_than_by_the_origin(origin, signs.noodles)
    two_patches_are_no_further_apart_than_by_the_origin(origin, signs.tea)
  }

  Game {
    quilt,
    signs,
    pins,
    needle: origin,
    mover: opener,
    turns: [],
    ending: none,
    pulls_allowed: onset,
    repeats_barred: onset,
    promise: Promise { move: promised, spent: opening_trail, rng },
  }
}

pub fn Game.has_todays_rules(self) -> Bool {
  @pulls_allowed != :not_yet and @repeats_barred != :not_yet
}

pub fn Game.opener(self) -> Shop { @turns.first()?.shop else @mover }

pub fn Game.steps_from_home(self, shop: Shop) -> Int { distance(@needle, @signs.of(shop)) }

pub fn Game.is_used_up(self, word: Str) -> Bool {
  claim result == (@repeats_barred != :not_yet and any turn in @turns { turn.sews(word) })

  used_words(@turns, @repeats_barred).has(word)
}

pub spec fn Game.accepts(self, move: Move) -> Bool {
  @ending is none and @quilt.allows(@needle, move) and not @is_used_up(move.word)
}

// The moves on offer, which both the glimmer and the computer go by.
pub fn Game.moves(self) -> List<Move> {
  claim every move in result { @accepts(move) }
  claim every move: Move {
    if @accepts(move) { result.has(move) }
  }

  // Nobody is ever left with nothing to play.
  claim result.is_empty() == (@ending is not none)

  if @ending is not none { return [] }
  @quilt.moves(@needle).filter(move => not @is_used_up(move.word))
}

// The moves that would be on offer, if their words hadn't been sewn already.
pub fn Game.used_moves(self) -> List<Move> {
  claim every move: Move {
    result.has(move) == (@quilt.allows(@needle, move) and @is_used_up(move.word))
  }

  @quilt.moves(@needle).filter(move => @is_used_up(move.word))
}

// How the game would end if this move were played, or none if it would go on.
pub fn Game.ending_after(self, move: Move) -> Ending? {
  if move.landing() == @signs.of(@mover) { return :landed(@mover) }
  closing(@turns.size + 1, move.landing(), @signs)
}

pub fn Game.play(edit self, move: Move) {
  spec was = old self
  claim succeeds == was.accepts(move)
  claim if fails { identical(self, was) }
  claim if succeeds { @needle == move.path.last() and @mover != was.mover }
  claim if succeeds { @ending == was.ending_after(move) }
  claim if succeeds {
    @turns == was.turns + [Turn { shop: was.mover, from: was.needle, deed: :sewed(move) }]
  }

  // A shop wins by landing just when its own word ends on its own sign.
  claim if succeeds {
    every shop: Shop {
      (@ending == Ending.landed(shop)) == (shop == was.mover and @needle == @signs.of(shop))
    }
  }

  // Only the patches that the needle has left behind get new letters.
  claim every patch: Patch {
    if patch == @needle or (patch != was.needle and not move.path.has(patch)) {
      @quilt.letter(patch) == was.quilt.letter(patch)
    }
  }

  if @ending is not none { fail Refusal.game_over }
  if not @quilt.allows(@needle, move) { fail Refusal.not_playable }
  if @is_used_up(move.word) { fail Refusal.used_up }

  proof {
    no_word_has_over_eight_letters(move.word)
    a_path_goes_no_further_than_its_steps(@needle, move.path, move.landing())
  }

  spent = way_back(@needle, move.path)
  @ending = @ending_after(move)
  turn = Turn { shop: @mover, from: @needle, deed: :sewed(move) }
  proof pins_after(@pins, @turns, @signs, turn)
  @turns.push(turn)
  @needle = move.landing()
  @pins.advance(@mover, @needle, @signs)
  @mover = @mover.rival()
  @promise.renew(
    edit @quilt,
    @needle,
    spent,
    @signs.of(@mover),
    used_words(@turns, @repeats_barred),
  )
}

pub fn Game.pulls_left(self, shop: Shop) -> Int {
  claim result == 2 - pulls_made(shop, @turns)

  pulls_a_game - @turns.count(turn => turn.shop == shop and turn.deed is :pulled(_))
}

pub fn Game.may_pull(self) -> Bool {
  claim result
    == (@pulls_allowed != :not_yet
      and pulls_made(@mover, @turns) < 2
      and @turns.size + 1 <= 20
      and every shop: Shop { steps_between(@needle, @signs.of(shop)) > 8 })

  // A game that's over is either past turn 20, or has its needle no steps from a sign.
  claim if result { @ending is none }

  proof a_path_goes_no_further_than_its_steps(@needle, [], @needle)
  @pulls_allowed != :not_yet
    and @pulls_left(@mover) > 0
    and @turns.size < last_turn_to_pull
    and min(@steps_from_home(:noodles), @steps_from_home(:tea)) > lost_beyond
}

// The patches that a pull would take the needle through, ending on the mover's pin.
pub fn Game.way_to_pin(self) -> List<Patch> {
  claim leads(@needle, result, @pins.of(@mover))
  claim result.size == steps_between(@needle, @pins.of(@mover))

  route(@needle, @pins.of(@mover))
}

// The mover pulls the needle back to its pin, instead of sewing.
pub fn Game.pull(edit self) {
  spec was = old self
  spec pin = was.pins.of(was.mover)
  claim succeeds == was.may_pull()
  claim if fails { identical(self, was) }
  claim if succeeds { @needle == pin and @mover != was.mover and @pins == was.pins }
  claim if succeeds {
    @turns == was.turns + [Turn { shop: was.mover, from: was.needle, deed: :pulled(pin) }]
  }

  // A pull neither ends a game nor reopens one, and it always brings the puller nearer home.
  claim if succeeds { was.ending is none and @ending is none }
  claim if succeeds { @steps_from_home(was.mover) < was.steps_from_home(was.mover) }

  // Only the patches that the needle has left behind get new letters.
  claim every patch: Patch {
    if patch == @needle or (patch != was.needle and not was.way_to_pin().has(patch)) {
      @quilt.letter(patch) == was.quilt.letter(patch)
    }
  }

  if not @may_pull() { fail Refusal.may_not_pull }

  // The pin is within five steps of home, and the needle is over eight. So the way has room for a
  // word.
  way = @way_to_pin()
  proof {
    no_detour_is_shorter(@needle, pin, @signs.of(@mover))
    a_shortest_path_is_a_trail(@needle, way, pin)
  }

  spent = way_back(@needle, way)
  turn = Turn { shop: @mover, from: @needle, deed: :pulled(@pins.of(@mover)) }
  proof pins_after(@pins, @turns, @signs, turn)
  @turns.push(turn)
  @needle = @pins.of(@mover)
  @mover = @mover.rival()
  @promise.renew(
    edit @quilt,
    @needle,
    spent,
    @signs.of(@mover),
    used_words(@turns, @repeats_barred),
  )
}

// The mover's clock has run out.
pub fn Game.pass(edit self) {
  claim identical(@quilt, old @quilt) and @needle == old @needle
  claim if old @ending is none {
    @mover != old @mover
      and @turns == old @turns + [Turn { shop: old @mover, from: @needle, deed: :ran_out_of_time }]
      and @ending is not some(:landed(_))
  } else {
    identical(self, old self)
  }

  if @ending is not none { return }
  @turns.push(Turn { shop: @mover, from: @needle, deed: :ran_out_of_time })
  @ending = closing(@turns.size, @needle, @signs)
  @mover = @mover.rival()
}

// From now on either shop may pull, to the pin that its words have earned.
pub fn Game.allow_pulls(edit self) {
  proved require @pulls_allowed == :not_yet
  claim identical(self, Game { ..old self, pulls_allowed: :after(@turns.size) })

  @pulls_allowed = :after(@turns.size)
}

// From now on every word that has been sewn is used up, though some may have been sewn twice.
pub fn Game.bar_repeats(edit self) {
  spec was = old self
  proved require @repeats_barred == :not_yet
  claim @repeats_barred == Onset.after(@turns.size)
  claim identical(self, Game {
    ..was,
    repeats_barred: @repeats_barred,
    quilt: @quilt,
    promise: @promise,
  })

  claim @promise.spent == was.promise.spent and @quilt.differs_only_at(was.quilt, @promise.spent)

  // No letter changes while there's a word to sew that hasn't been.
  claim every move: Move {
    if was.accepts(move) and not @is_used_up(move.word) { identical(@quilt, was.quilt) }
  }

  @repeats_barred = :after(@turns.size)
  @promise.avoid_used_words(
    edit @quilt,
    @needle,
    @signs.of(@mover),
    used_words(@turns, @repeats_barred),
  )
}

fn closing(turns_taken: Int, needle: Patch, signs: Signs) -> Ending? {
  if turns_taken < turn_limit { return none }
  (noodles, tea) = (distance(needle, signs.noodles), distance(needle, signs.tea))
  if noodles == tea { return :level_at_closing }
  :nearer_at_closing(if noodles < tea { :noodles } else { :tea })
}

// The patches that a move spends, in order from where it lands back to where it began.
fn way_back(start: Patch, path: [Patch]) -> List<Patch> {
  proved require is_trail(start, path)
  claim if is_trail(path[path.size - 1], result) returns answer { answer }
  claim result.size == path.size
  claim every patch in result { patch == start or path.has(patch) }

  last = path.size - 1
  back = List.filled_by(path.size, i => if i < last { path[last - 1 - i] } else { start })

  // Each step can be taken backward, because neighbors are mutual.
  proof {
    prove back[0].adjoins(path[last])
    prove path[last].adjoins(back[0]) by { neighbors_are_mutual(back[0], path[last]) }
    prove every i in 1..back.size { back[i].adjoins(back[i - 1]) }
    prove every i in 1..back.size { back[i - 1].adjoins(back[i]) } by {
      neighbors_are_mutual(back[i], back[i - 1])
    }

    prove not back.has(path[last])
    prove are_distinct(back)
  }

  back
}
