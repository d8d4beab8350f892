// The word that's being traced on this turn, or the pull that's aimed.
import ../rules/tiling { Patch }
import ../rules/trace { Trace, used_word_along, used_word_beginning }
import ../rules/vocabulary { Letter }
import ./play

// Why the last patch, letter or word was refused.
pub type Slip = not_adjoining | dead_end | no_such_word(Text) | used_up(Text) | unfinished

pub var trace = Trace(play.game)
pub var is_aimed = false
pub var slip: Slip? = none

// What's proved of the glimmer and of sewing needs a trace that was made for the present turn.
tested claim Set.of(@trace.moves) == Set.of(play.game.moves())

// A pull is aimed only while it's allowed, and never together with a word.
tested claim if @is_aimed { play.game.may_pull() and @trace.path.is_empty() }

// The needle's patch, and then those that have been traced.
pub live trail: List<Patch> = [play.game.needle] + @trace.path

// What the needle would run along, from its own patch on.
pub live course: List<Patch> = if @is_aimed {
  [play.game.needle] + play.game.way_to_pin()
} else {
  @trail
}

// A used word can be traced on the way to a longer one, but it can't be sewn.
pub live used_word_traced: Slip? = if play.game.is_used_up(@trace.letters()) {
  :used_up(@trace.letters())
} else {
  none
}

// Whether there's anything to unpick.
pub live has_begun = @is_aimed or not @trace.path.is_empty()

// Where the whole word or the aimed pull would leave the needle.
pub live landing: Patch? = if @is_aimed {
  @course.last()
} else {
  @trace.finished_move()?.landing()
}

// The game has moved on to a new turn.
pub fn start_over() {
  @trace = Trace(play.game)
  @is_aimed = false
  @slip = none
}

pub fn set_slip(slip: Slip?) { @slip = slip }

// A letter that's traced calls off an aimed pull, and one that's refused doesn't.
pub fn add_patch(patch: Patch) {
  @slip = follow_to(patch)
  if @slip is none { @is_aimed = false }
}

pub fn add_letter(letter: Letter) {
  @slip = type_on(letter)
  if @slip is none { @is_aimed = false }
}

// These two trace one more letter, or else return the reason why not.
fn follow_to(patch: Patch) -> Slip? {
  // A patch beside the needle starts the word again.
  paths: List<List<Patch>> = [@trace.path + [patch], [patch]]
  for path in paths {
    if @trace.follow(path) { return none }
    if used_word_along(play.game, path) is some(word) { return :used_up(word) }
  }

  if patch.adjoins(@trace.path.last() else play.game.needle) { :dead_end } else { :not_adjoining }
}

fn type_on(letter: Letter) -> Slip? {
  typed = "{@trace.letters()}{Char(letter)}"
  if @trace.type_letter(letter) { return none }
  if used_word_beginning(play.game, typed) is some(word) {
    :used_up(word)
  } else {
    :no_such_word(typed)
  }
}

pub fn switch_path() {
  @trace.switch_path()
  @slip = none
}

pub fn unpick_to(size: Size) {
  @trace.cut_to(size)
  @is_aimed = false
  @slip = none
}

pub fn unpick_one() { unpick_to(max(0, @trace.path.size - 1)) }

pub fn aim() {
  @trace.cut_to(0)
  @is_aimed = true
  @slip = none
}
