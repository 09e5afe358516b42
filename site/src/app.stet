import site
import widgets/toasts
import widgets/tooltips
import ./panel/forecast { Forecast }
import ./panel/ledger { Ledger }
import ./panel/purses { Purses }
import ./panel/word_bar { WordBar }
import ./scene/scene { Scene }
import ./state/keyboard

const config = site.Config { base: "./" }

view Page() {
  <main class="light" on.keydown={keyboard.press(event)}>
    <header><h1>"The Shadow Tax"</h1></header>
    <div class="stage"><Scene/></div>
    <div class="panel">
      <Purses/>
      <WordBar/>
      <Forecast/>
      <Ledger/>
    </div>
    <toasts.ToastList/>
    <tooltips.Tooltips/>
  </main>
}
