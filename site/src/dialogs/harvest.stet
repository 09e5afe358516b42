// The end of a game.
import widgets/dialog { Dialog }
import ../panel/ledger
import ../rules/game { Coins }
import ../rules/hindsight
import ../state/present
import ../state/saved
import ./dialogs
import ./purse_chart { PurseChart }

fn verdict() -> Text {
  (yours, theirs) = (present.settled_game.purses.player, present.settled_game.purses.rival)
  match present.settled_game.outcome() {
    some(:won(:player)) => "You win, {yours} to {theirs}!"
    some(:won(:rival)) => "{saved.rival.title} wins, {theirs} to {yours}."
    some(:tied) => "It’s a tie, at {yours} each."
    none => ""
  }
}

fn first_verdict(purses: Coins) -> Text {
  (yours, theirs) = (purses.player, purses.rival)
  if yours > theirs { return "You won the first try, {yours} to {theirs}." }
  if theirs > yours {
    return "{saved.rival.title} won the first try, {theirs} to {yours}."
  }

  "The first try was a tie, at {yours} each."
}

pub view Harvest() {
  own_words =
    present.settled_game.turns.filter(turn => turn.family == :player).map(turn => turn.word)
  longest = own_words.max_by(word => word.size) else ""

  <Dialog class="harvest-dialog" aria-labelledby="verdict" on.close={dialogs.close()}>
    <div class="harvest">
      <hgroup>
        <p>"The harvest is in for valley {saved.record.valley_number}"</p>
        <h2 id="verdict">{verdict()}</h2>
      </hgroup>
      if saved.record.first_try is some(purses) {
        <p><span class="second-try">"Second try"</span>" "<span>{first_verdict(purses)}</span></p>
      }
      <PurseChart turns={present.settled_game.turns} rival_name={saved.rival.title}/>
      if not longest.is_empty() { <p>"Your longest word was {longest.upper_ascii()}."</p> }
      <BiggestMiss/>
      <div class="choices">
        <button on.click={dialogs.close()}>"See the fields"</button>
        <button class="primary" autofocus on.click={dialogs.open(:new_game)}>"Play again"</button>
      </div>
    </div>
  </Dialog>
}

view BiggestMiss() {
  live biggest = hindsight.biggest_miss(saved.record)

  fn look_back() {
    ledger.look_back_at(@biggest?.turn else 0)
    dialogs.close()
  }

  <div class="miss">
    <p>
      if @biggest is some(past) and past.hint is some(hint) {
        "Your biggest miss was {hint.word.upper_ascii()}, on turn {past.turn + 1}, by {past.miss()}."
      } else {
        "You missed nothing. No hint would have beaten your word."
      }
    </p>
    <button on.click={look_back()}>"Look back"</button>
  </div>
}
