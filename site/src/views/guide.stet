// The rules, in a player's words.
import ../rules/game { last_turn_to_pull, lost_beyond, turn_limit }

pub view Guide() {
  <ol class="guide">
    <li>
      <strong>"Trace a word"</strong>
      " of three letters or more, from beside the needle, through patches that share a side."
      " Tap, drag or type. Letters that can come next " <em>"glimmer"</em> "."
    </li>
    <li>
      <strong>"Sew it"</strong>
      " before the hem burns down. The needle runs to your last letter, and the patches behind it"
      " relight for your rival. Each word can be sewn only once in a game."
    </li>
    <li>
      <strong>"Land on your own sign"</strong>
      " to win. Arrows in your color show the way. After {turn_limit} turns the shops close, and the"
      " nearer sign wins."
    </li>
    <li>
      <strong>"Lost? Pull back"</strong>
      " to your pin, which marks the nearest that your words have come. You may twice, instead of"
      " sewing, when both signs are over {lost_beyond} steps away, up to turn {last_turn_to_pull}."
    </li>
  </ol>
  <p class="keys">
    <kbd>"Enter"</kbd>
    " sews, "
    <kbd>"⌫"</kbd>
    " unpicks, "
    <kbd>"→"</kbd>
    " tries the word’s next path, "
    <kbd>"←"</kbd>
    " aims a pull, and "
    <kbd>"Esc"</kbd>
    " clears or pauses."
  </p>
}
