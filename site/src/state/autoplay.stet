// The computer's turns, and the games that it plays against itself on the first screen.
import ../rules/computer { chooses_to_pull, reply }
import ./animation { prefers_stillness }
import ./play
import ./session
import ./tracing
import ./turn

task play_for_computer {
  run while turn.is_open and play.is_computers_turn
  restart on turn.turns_begun

  if play.is_demo and prefers_stillness() { return }

  skill = play.skill_of(play.game.mover) else panic("it's the computer's turn")
  if chooses_to_pull(play.game, skill) {
    await sleep(1100ms)
    tracing.aim()
    await sleep(1500ms)
    return turn.pull()
  }

  move = reply(play.game, skill)
  await sleep(1100ms)
  for patch in move.path[tracing.trace.path.size..] {
    tracing.add_patch(patch)
    await sleep(330ms)
  }

  turn.sew()
}

task repeat_demo {
  run while play.is_demo and play.game.ending is not none

  await sleep(4s)
  session.play_again()
}
