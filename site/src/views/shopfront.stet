// A shop beside the quilt: its sign, how far it is from the needle, and the words that it has sewn.
import ../rules/game { Deed }
import ../rules/routes { distance }
import ../rules/shops { Shop }
import ../state/play
import ../state/tracing
import ./emblems { Emblem }

fn keeper(shop: Shop) -> Str {
  match (play.opponent else :friend, shop) {
    (:friend, :noodles) => "Player one"
    (:friend, :tea) => "Player two"
    (_, :noodles) => "You"
    (computer, :tea) => computer.title
  }
}

fn entry(deed: Deed) -> Text {
  match deed {
    :sewed(move) => move.word
    :pulled(_) => "pulled back"
    :ran_out_of_time => "too slow"
  }
}

pub view Shopfront(shop: Shop) {
  live steps = play.game.steps_from_home(shop)
  live steps_after = tracing.landing.map(patch => distance(patch, play.game.signs.of(shop)))

  <section class="shopfront {shop.name}" class.lit={play.spotlight == shop} aria-label={shop.title}>
    <div class="signboard">
      <svg viewBox="-55 -55 110 110" aria-hidden="true"><Emblem shop={shop}/></svg>
      <h2 class="neon">{shop.title}</h2>
      <p class="keeper">{keeper(shop)}</p>
      <p class="steps">
        <strong>
          "{@steps}"
          if @steps_after is some(after) { <span class="after">" → {after}"</span> }
        </strong>
        <span class.crowded={@steps_after is not none}>
          if (@steps_after else @steps) == 1 { " step away" } else { " steps away" }
        </span>
      </p>
      <p class="pulls">"{play.game.pulls_left(shop).with_noun("pull", "pulls")} left"</p>
    </div>
    <ol class="words" aria-label="Words sewn">
      for i, turn in play.game.turns if turn.shop == shop key i {
        <li class.missed={turn.deed == :ran_out_of_time}>{entry(turn.deed)}</li>
      }
    </ol>
  </section>
}
