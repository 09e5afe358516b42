import site
import ./rules/game { Game }
import ./scene/scene { Scene }

const config = site.Config { base: "./" }

var game = Game(1)

view Page() {
  <main class="light">
    <header><h1>"The Shadow Tax"</h1></header>
    <div class="stage"><Scene outlook={@game.outlook()}/></div>
  </main>
}
