// The end of a game.
import widgets/dialog { Dialog }
import ../panel/ledger
import ../rules/game { Coins, Game }
import ../rules/hindsight
import ../state/present
import ../state/saved
import ../wording { name_of }
import ./dialogs
import ./purse_chart { PurseChart }

fn verdict(game: Game) -> Text {
  outcome = game.outcome() else return ""
  match outcome {
    :won(:player) => "You win, {score(game.purses)}!"
    :won(:rival) => "{saved.rival.title} wins, {score(game.purses)}."
    :tied => "It’s a tie, {score(game.purses)}."
  }
}

fn first_verdict(purses: Coins) -> Text {
  match purses.outcome() {
    :won(family) => "{name_of(family)} won the first try, {score(purses)}."
    :tied => "The first try was a tie, {score(purses)}."
  }
}

// The winner's purse comes first.
fn score(purses: Coins) -> Text {
  match purses.outcome() {
    :won(family) => "{purses.of(family)} to {purses.of(family.other())}"
    :tied => "at {purses.player} each"
  }
}

pub view Harvest() {
  game = present.settled_game
  own_words = game.turns.filter(turn => turn.family == :player).map(turn => turn.word)
  longest = own_words.max_by(word => word.size) else ""

  <Dialog class="harvest-dialog" aria-labelledby="verdict" on.close={dialogs.close()}>
    <div class="harvest">
      <hgroup>
        <p>"The harvest is in for valley {saved.record.valley_number}"</p>
        <h2 id="verdict">{verdict(game)}</h2>
      </hgroup>
      if saved.record.first_try is some(purses) {
        <p><span class="second-try">"Second try"</span>" "<span>{first_verdict(purses)}</span></p>
      }
      <PurseChart turns={game.turns}/>
      if not longest.is_empty() { <p>"Your longest word was {longest.upper_ascii()}."</p> }
      <BiggestMiss/>
      <div class="choices">
        <button on.click={dialogs.close()}>"See the fields"</button>
        <button class="primary" autofocus on.click={dialogs.open(:new_game)}>"Play again"</button>
      </div>
    </div>
  </Dialog>
}

view BiggestMiss() {
  live biggest = hindsight.biggest_miss(saved.record)

  fn look_back() {
    ledger.look_back_at(@biggest?.turn else 0)
    dialogs.close()
  }

  <div class="miss">
    <p>
      if @biggest is some(past) and past.hint is some(hint) {
        "Your biggest miss was {hint.word.upper_ascii()}, on turn {past.turn + 1}, by {past.miss()}."
      } else {
        "You missed nothing. No hint would have beaten your word."
      }
    </p>
    <button on.click={look_back()}>"Look back"</button>
  </div>
}
