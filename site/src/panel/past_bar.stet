// What happened on an earlier turn, and the buttons that move between turns.
import icons { Icon }
import ../rules/hindsight { PastTurn }
import ../state/looking_back
import ../state/session

pub view PastBar(past: PastTurn) {
  <section class="past-bar" aria-labelledby="look-back-title">
    <h3 id="look-back-title" tabindex="-1">
      <Icon name={icons.history}/>
      "Looking back at turn {past.turn + 1}"
    </h3>
    // These come first, so that a double click on the last can't land on Claim or Pass.
    <div class="buttons">
      <button aria-disabled={not looking_back.has_earlier} on.click={looking_back.go_earlier()}>
        "Earlier"
      </button>
      <button aria-disabled={not looking_back.has_later} on.click={looking_back.go_later()}>
        "Later"
      </button>
      <button class="primary" on.click={looking_back.back_to_game()}>"Back to the game"</button>
    </div>
    <div role="status"><p class="story">{story(past)}</p></div>
  </section>
}

fn story(past: PastTurn) -> Text {
  who = if past.outlook.mover == :player { "You" } else { session.rival.title }
  (word, worth) = (past.played.word.upper_ascii(), past.played.worth)
  deed = if word.is_empty() {
    "passed"
  } else {
    "claimed {word}, which added {coins(worth.gained)} and took {count(worth.taken)}"
  }

  "{who} {deed}. The tax was {past.tax.player} for you and {past.tax.rival} for {session.rival.title}."
}

fn coins(number: Int) -> Text { number.with_noun("forecast coin", "forecast coins") }

fn count(number: Int) -> Text {
  if number == 0 { "none" } else { "{number}" }
}
