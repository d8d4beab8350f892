// The game that's being played, who plays it, and at what pace.
import router
import ../rules/computer { Skill }
import ../rules/game { Game }
import ../rules/quilt { Move }
import ../rules/shops { Shop }
import ./preferences { Opponent, Pace }
import ./timer

// This is none on the first screen, where the computer plays itself.
pub var opponent: Opponent? = none
pub var pace = Pace.steady
pub var game = Game(new_seed(), :noodles)

// A rule is missing only while an older game is played back, and never on the page.
tested claim @game.has_todays_rules()

pub live is_demo = @opponent is none
pub live is_under_way = not @is_demo and @game.ending is none
pub live is_computers_turn = skill_of(@game.mover) is not none

// The shop whose color the page is lit in.
pub live spotlight: Shop? = if @game.ending is some(ending) { ending.winner() } else { @game.mover }

// The patches that the needle left behind on the turn before this one.
pub live relit = @game.turns.last()?.spent() else []

// An address such as ?quilt=7 always gives the same quilt.
pub fn asked_for() -> Int? { router.query("quilt")?.to_int() }
pub fn new_seed() -> u32 { u32.wrap(asked_for() else Random.below(1_000_000_000)) }

// How well the computer plays this shop, or none if a person does.
pub fn skill_of(shop: Shop) -> Skill? {
  rival = @opponent else return :master
  if shop == :tea { rival.skill } else { none }
}

pub fn set_terms(rival: Opponent, chosen: Pace) {
  @opponent = rival
  @pace = chosen
  timer.allow(1s * chosen.seconds)
}

pub fn begin_demo() { @opponent = none }

// Only turn.stet calls these, since each has to be followed by the start of a turn.
pub fn replace_game(take game: Game) { @game = game }
pub fn make_move(move: Move) { @game.play(move) }
pub fn make_pull() { @game.pull() }
pub fn lose_turn() { @game.pass() }
