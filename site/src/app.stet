import site
import widgets/dialog
import widgets/toasts
import widgets/tooltips
import ./dialogs/dialogs { Dialogs }
import ./masthead { Masthead }
import ./panel/forecast { Forecast }
import ./panel/ledger { Ledger }
import ./panel/past_bar { PastBar }
import ./panel/purses { Purses }
import ./panel/word_bar { WordBar }
import ./scene/scene { Scene }
import ./state/keyboard
import ./state/looking_back
import ./state/present
import ./state/saved
import ./state/shown
import ./state/sound
import ./state/speaker { Speaker, WebAudio }

with Speaker = WebAudio {}

// Every note goes through `ring`, whose claims say when one may sound.
claim never uses Speaker.play except [sound.ring]

// No turn is dropped until the player has agreed to it.
claim before saved.try_again(_, _) { dialog.confirm returned true }

const config = site.Config { base: "./" }

table season(turn: Int) -> Literal {
  0..=7  => "spring"
  8..=15 => "summer"
  else   => "autumn"
}

view Page() {
  <main
    class="light {season(present.turn)}"
    class.past={looking_back.is_open}
    on.keydown={keyboard.press(event)}
  >
    <div class="stage"><Scene/></div>
    <div id="panel" class="panel">
      <div class="standing"><Masthead/><Purses/></div>
      <div class="desk">
        if looking_back.past is some(past) {
          <PastBar past={past}/>
        } else if present.settled_game.is_over() {
          <button id="result" class="primary result" on.click={dialogs.open(:harvest)}>
            "See the result"
          </button>
        } else {
          <WordBar/>
        }
        if not shown.outlook.forecast.is_empty() { <Forecast/> }
        <Ledger/>
      </div>
    </div>
    <Dialogs/>
    <dialog.ConfirmDialog/>
    <toasts.ToastList/>
    <tooltips.Tooltips/>
  </main>
}
