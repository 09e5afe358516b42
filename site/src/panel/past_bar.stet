// What happened on an earlier turn, and the buttons that move between turns.
import icons { Icon }
import ../rules/hindsight { Choice, PastTurn }
import ../rules/valley { Plot }
import ../state/looking_back
import ../state/present
import ../state/saved
import ../wording { coins_or_none, forecast_coins, move_made, number_or_none }

pub view PastBar(past: PastTurn) {
  <section class="past-bar" aria-labelledby="look-back-title">
    <h3 id="look-back-title" tabindex="-1">
      <Icon name={icons.history}/>
      "Looking back at turn {past.turn + 1}"
    </h3>
    // These come first, so that a double click on the last can't land on Claim or Pass.
    <div class="buttons">
      <button aria-disabled={not looking_back.has_earlier} on.click={looking_back.go_earlier()}>
        "Earlier"
      </button>
      <button aria-disabled={not looking_back.has_later} on.click={looking_back.go_later()}>
        "Later"
      </button>
      <button class="primary" on.click={looking_back.back_to_game()}>"Back to the game"</button>
    </div>
    <div role="status">
      <p class="story">{story(past)}</p>
      if not looking_back.shows_hint { <Afterward past={past} fields={past.played.fields}/> }
      if past.hint is some(hint) {
        <p class="missed">{describe_hint(hint, past.miss())}</p>
        if looking_back.shows_hint { <Afterward past={past} fields={hint.fields}/> }
      }
    </div>
    if present.settled_game.can_try_again(past.turn) {
      <div class="buttons">
        if past.hint is not none {
          <button aria-pressed={looking_back.shows_hint} on.click={looking_back.toggle_hint()}>
            "Show the hint"
          </button>
        }
        <button on.click={looking_back.ask_to_try_again(past.turn)}>"Try again from here"</button>
      </div>
    }
  </section>
}

// What a word's fields were due along the further arrows. It says "its", so it goes just after the
// sentence that names the word.
view Afterward(past: PastTurn, fields: [Plot]) {
  if fields.is_empty() or past.further.is_empty() { return }

  turns = past.further.size.with_noun("turn", "turns")
  due = past.due_further(fields)

  <p class="afterward">
    <Icon name={icons.arrow_big_right}/>
    "Over the {turns} after the forecast, its fields were due {coins_or_none(due)}."
  </p>
}

fn story(past: PastTurn) -> Text {
  move = move_made(past.outlook.mover, past.played.word)
  tax = "The tax was {past.tax.player} for you and {past.tax.rival} for {saved.rival.title}."
  if past.played.word.is_empty() { return "{move}. {tax}" }
  (gained, taken) = (past.played.effect.gained, past.played.effect.taken)
  "{move}, which added {forecast_coins(gained)} and took {number_or_none(taken)}. {tax}"
}

fn describe_hint(hint: Choice, miss: Int) -> Text {
  effect = "adds {forecast_coins(hint.effect.gained)} and takes {number_or_none(hint.effect.taken)}"
  advice = "The hint was {hint.word.upper_ascii()}, which {effect}."
  if miss > 0 { "{advice} You missed by {miss}." } else { advice }
}
