// The first screen, where a game is set up while the computer plays itself.
import ../state/play
import ../state/preferences { Opponent, Pace }
import ../state/session
import ./guide { Guide }

pub view Menu() {
  <section class="menu noodles">
    <hgroup>
      <h1 class="neon">
        "Needle " <small>"on the "</small> <span class="tea neon">"Endless Quilt"</span>
      </h1>
      <p>"Two shops, one needle. Spell it home before your rival does."</p>
    </hgroup>
    <button class="bright start" autofocus on.click={session.start(preferences.current)}>
      "Play"
    </button>
    <div class="choices" role="group" aria-labelledby="rival">
      <h2 id="rival">"Your rival"</h2>
      for opponent in Opponent.all {
        <button
          aria-pressed={opponent == preferences.current.opponent}
          on.click={preferences.choose_opponent(opponent)}
        >
          "{opponent.title} " <small>{opponent.hint}</small>
        </button>
      }
    </div>
    <div class="choices paces" role="group" aria-labelledby="pace">
      <h2 id="pace">"Time for a turn"</h2>
      for pace in Pace.all {
        <button
          aria-pressed={pace == preferences.current.pace}
          on.click={preferences.choose_pace(pace)}
        >
          "{pace.seconds} s"
        </button>
      }
    </div>
  </section>
  <section class="rules panel">
    <h2>"How to play"</h2>
    <Guide/>
  </section>
}
