// The rules, with a small picture for each.
import widgets/dialog { Dialog }
import widgets/shortcuts
import ../scene/layout
import ../state/keyboard
import ./dialogs

// A field in one of the pictures.
data Sample { letter: Text, look: Literal = "wild", dots: Int = 0 }

const claimed = [
  Sample { letter: "O", look: "held" },
  Sample { letter: "A", look: "held" },
  Sample { letter: "T", look: "held" },
]

const forecast = [
  Sample { letter: "O", look: "held shaded", dots: 1 },
  Sample { letter: "A", look: "held", dots: 3 },
  Sample { letter: "T", look: "held" },
]

const contested = [
  Sample { letter: "R", look: "theirs shaded", dots: 1 },
  Sample { letter: "Y", look: "theirs", dots: 2 },
  Sample { letter: "E", dots: 3 },
]

pub view Help() {
  <Dialog aria-labelledby="help-title" on.close={dialogs.close()}>
    <div class="help">
      <hgroup>
        <h2 id="help-title" tabindex="-1" autofocus>"How to play"</h2>
        <p>
          "A kingdom floats over your valley, and it must pay for every field that it darkens. The larger purse after 24 turns wins."
        </p>
      </hgroup>
      <Lesson title="Spell to claim" samples={claimed}>
        "Tap, drag or type a word of 3 to 8 touching fields. At least one has to be on or beside your blue land. No word can be played twice."
      </Lesson>
      <Lesson title="Collect the tax" samples={forecast}>
        "After every turn, each shaded field pays its owner a coin and gets a new letter. Gold dots count the coins that a field will pay over the next five turns."
      </Lesson>
      <Lesson title="Get there first" samples={contested}>
        "Your word can take your rival’s fields, and theirs can take yours, but never while they’re in the shadow. So claim ahead of it. The dashes show where it goes next."
      </Lesson>
      <p>
        "Choose a row of the ledger to look back at that turn, with green arrows for where the kingdom went next. After the harvest you can also see what you missed, and try again from any of your turns, though a second try earns no badge."
      </p>
      <details class="wide-only">
        <summary>"Keys"</summary>
        <p>"Type a word, or pick its fields with the arrow keys and Space. Enter claims it."</p>
        <shortcuts.Sheet commands={keyboard.commands}/>
      </details>
      <p class="muted"><small>"The words come from Vim’s English spelling dictionary."</small></p>
      <button class="primary" on.click={dialogs.close()}>"To the fields"</button>
    </div>
  </Dialog>
}

view Lesson(title: Str, samples: [Sample], children: view()) {
  <section>
    <svg viewBox="-42 -44 236 88" aria-hidden="true">
      for i, sample in samples key i {
        <g class={sample.look} transform="translate({i * 76} 0)">
          <path d={layout.hexagon}/>
          <text y="9">{sample.letter}</text>
          for dot in 0..sample.dots {
            <circle cx={dot * 14 - (sample.dots - 1) * 7} cy="21" r="6"/>
          }
        </g>
      }
    </svg>
    <div><h3>{title}</h3><p>children()</p></div>
  </section>
}
