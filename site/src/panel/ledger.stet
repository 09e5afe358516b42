// Every turn so far, with the latest first. Choosing one looks back at it.
import fields { Fields }
import extra/data_table { column }
import ../rules/game { Turn }
import ../rules/land { Family }
import ../state/looking_back
import ../state/present
import ../state/saved
import ../state/shown
import ../wording { name_of }

// In such a window, ledger.css pins the ledger to the foot of the panel while looking back. In any
// other, going to a row would scroll the valley or the buttons away.
const wide_window = "(orientation: landscape) and (width > 38rem) and (height >= 36rem)"

fn row_id(turn: Int) -> HtmlName { "turn-{turn + 1}" }

// Looks back at a turn, with its row in sight. The first turn is 0.
pub fn look_back_at(turn: Size) {
  looking_back.open(turn)

  // The ledger may shrink to make room, and on a small screen its rows are far below the valley.
  Window.scroll_into_view(row_id(turn))
  Window.scroll("panel", 0, 0)
  Window.scroll("html", 0, 0)
}

// `number` is the turn as the player counts it, from 1.
data Entry { number: Int, family: Family, word: Text, yours: Int, theirs: Int }
Entry is Fields

fn entry(number: Int, turn: Turn) -> Entry {
  word = if turn.fields.is_empty() { "passed" } else { turn.word.upper_ascii() }
  Entry { number, family: turn.family, word, yours: turn.tax.player, theirs: turn.tax.rival }
}

pub view Ledger() {
  live entries =
    List.filled_by(present.turn, i => entry(i + 1, present.settled_game.turns[i])).reversed()
  live columns = [
    column("number", "Turn", sortable: false),
    column("word", "Word", sortable: false),
    column("yours", name_of(:player), sortable: false, numeric: true),
    column("theirs", name_of(:rival), sortable: false, numeric: true),
  ]

  // A whole game fits on the table's first page.
  live table = data_table.table(@entries, row => "{row.number}", @columns)

  task follow_shown_turn {
    run while looking_back.is_open

    // The hint's sentence can shrink the ledger, and the rival's move pushes its rows down.
    restart on shown.turn, looking_back.shows_hint, @entries.size

    loop {
      if Window.matches_media(wide_window) { Window.scroll_into_view(row_id(shown.turn)) }

      await Window.wait_for(["resize"])
    }
  }

  task return_to_latest_turn {
    run while not looking_back.is_open

    Window.scroll("ledger-rows", 0, 0)
  }

  <section class="ledger" class.pinned={looking_back.is_open} aria-labelledby="ledger-title">
    <h2 id="ledger-title">
      "Ledger "
      if saved.record.first_try is not none { <span class="second-try">"Second try"</span> }
      <small>"valley {saved.record.valley_number}"</small>
    </h2>
    if @entries.is_empty() {
      <p class="muted">"Each turn’s word and tax will be written here."</p>
    } else {
      <data_table.Table id="ledger-rows" table={@table} label="Ledger" cards={false}>
        view cell(row, field) {
          if field == "word" {
            turn = row.number - 1

            <button
              id={row_id(turn)}
              class="row-link plain"
              aria-label="Turn {row.number}: {row.word}"
              aria-current={looking_back.past?.turn == turn}
              on.click={look_back_at(turn)}
            >
              <b class={row.family.name}>{row.word}</b>
            </button>
          } else {
            {@table.cell_text(row, field)}
          }
        }
      </data_table.Table>
    }
  </section>
}
