// Asks for a rival and a valley.
import widgets/dialog { Dialog }
import widgets/toasts
import ../rules/game { Game }
import ../rules/opening { good_valley_from, opens_well }
import ../rules/record { ValleyNumber, valley_count }
import ../rules/rival { Rival }
import ../state/badges
import ../state/saved
import ./dialogs
import ./portrait { Portrait }

pub view NewGame() {
  var chosen = saved.rival
  var valley_number: ValleyNumber? = none

  fn start() {
    if saved.start_over(@chosen, @valley_number else valley_by_chance()) {
      dialogs.close()
    } else {
      toasts.show("The game has changed in another tab. Press Start again to replace it.")
    }
  }

  <Dialog class="new-game" aria-labelledby="new-game-title" on.close={dialogs.close()}>
    <form on.submit={start()}>
      <h2 id="new-game-title">"Who farms next door?"</h2>
      // A browser would take Enter on a rival as a press of Start.
      <div
        class="rivals"
        role="radiogroup"
        aria-labelledby="new-game-title"
        on.keydown={if event.key == "Enter" { event.prevent_default() }}
      >
        for rival in Rival.all {
          <label>
            <input
              type="radio"
              name="rival"
              aria-label={rival.title}
              checked={@chosen == rival}
              autofocus={@chosen == rival}
              on.change={@chosen = rival}
            />
            <Portrait rival={rival}/>
            <span>
              <b>{rival.title}</b>
              if badges.has_beaten(rival) { <span class="badge success">"Beaten"</span> }
              <small>{reputation(rival)}</small>
            </span>
          </label>
        }
      </div>
      <label>
        "Valley number"
        <input inputmode="numeric" placeholder="Any" value={edit @valley_number}/>
        <small>"A friend who enters the same number gets the same fields and route."</small>
      </label>
      if warning() is some(text) { <p class="warning">{text}</p> }
      <footer>
        <button type="button" on.click={dialogs.close()}>"Cancel"</button>
        <button class="primary">"Start"</button>
      </footer>
    </form>
  </Dialog>
}

// This reads the saved game, which has a move before that move's coins have fallen.
fn warning() -> Text? {
  if saved.game.turns.is_empty() { return none }
  if not saved.game.is_over() { return "Starting will end the game that you’re playing." }
  "Starting will replace the finished game, and you won't be able to look back at it."
}

fn valley_by_chance() -> ValleyNumber {
  // The player has an everyday word to open with, and chance can give any valley that offers one.
  claim opens_well(result)
  claim last Random.below(99_999) returned drawn
    and (result == drawn + 1 or not opens_well(drawn + 1))

  good_valley_from(1 + Random.below(valley_count))
}

// This isn't in new_game.tests, since a page test can't choose what Random draws.
test "chance never gives one of the six valleys that open with no everyday word" {
  poor = [3460, 20150, 23292, 37051, 65401, 80876]
  Random.below.answer_next(poor[each(0..6)] - 1)
  expect not poor.has(valley_by_chance())
}

table reputation(rival: Rival) -> Str {
  :pip    => "Easy. Chases the shadow, and never reads the forecast."
  :maud   => "Fair. Likes short words, and looks one turn ahead."
  :silas  => "Hard. Spells up to six letters, and looks two turns ahead."
  :granny => "Merciless. Knows every word, and reads the whole forecast."
}
