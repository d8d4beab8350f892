// The game that's being played, and the word that's being traced in it.
import router
import ../rules/game { Game }
import ../rules/tiling { Patch }
import ../rules/trace { Trace }
import ../rules/vocabulary { Letter }

// Why the last patch or letter was refused.
pub type Slip = not_adjoining | no_such_word(Text)

pub var game = Game(new_seed(), :noodles)
pub var trace = Trace(@game)
pub var slip: Slip? = none

// An address such as ?quilt=7 always gives the same quilt.
fn new_seed() -> u32 {
  u32.wrap(router.query("quilt")?.to_int() else Random.below(1_000_000_000))
}

pub fn add_patch(patch: Patch) {
  // A patch beside the needle starts the word again.
  if @trace.follow(@trace.path + [patch]) or @trace.follow([patch]) {
    @slip = none
  } else if patch.adjoins(@trace.path.last() else @game.needle) {
    refuse(@game.quilt.letter(patch))
  } else {
    @slip = :not_adjoining
  }
}

pub fn add_letter(letter: Letter) {
  if @trace.type_letter(letter) { @slip = none } else { refuse(letter) }
}

fn refuse(letter: Letter) { @slip = :no_such_word("{@trace.letters()}{Char(letter)}") }

pub fn unpick_to(size: Size) {
  @trace.cut_to(size)
  @slip = none
}

pub fn unpick_one() { unpick_to(max(0, @trace.path.size - 1)) }
