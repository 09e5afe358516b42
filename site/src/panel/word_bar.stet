// The word that's being spelled, what's to be said about it, and the buttons that play it.
import ../rules/game { Turn }
import ../rules/outlook { Effect, Refusal }
import ../state/draft
import ../state/present
import ../state/saved
import ../wording { coins, move_made }

pub view WordBar() {
  word = shown_word().upper_ascii()

  <section class="word-bar {present.outlook.mover.name}" aria-label="This turn">
    <div class="word" aria-hidden="true">
      for i, letter in word.bytes key i {
        <span class="tile" class.stray={present.is_players_turn and i >= draft.fields.size}>
          "{Char(letter)}"
        </span>
      }
      for slot in word.size..3 { <span class="slot"></span> }
    </div>
    <p class="advice" role="status">{advice(word)}</p>
    <div class="buttons">
      <button
        id="claim"
        class="primary"
        aria-disabled={not draft.can_claim}
        on.click={draft.claim_fields()}
        // Back to the game moves the focus here, perhaps while Enter is still held down.
        on.keydown.enter={if event.repeat { event.prevent_default() }}
      >
        "Claim"
      </button>
      <button disabled={draft.letters.is_empty()} on.click={draft.clear()}>"Clear"</button>
      <button
        disabled={not draft.can_take_hint}
        data-tip="Spell out a good word"
        on.click={draft.take_hint()}
      >
        "Hint ({saved.record.hints_left()})"
      </button>
      <button
        disabled={not draft.can_play}
        data-tip="Claim nothing, but still collect your tax"
        on.click={draft.pass()}
      >
        "Pass"
      </button>
    </div>
  </section>
}

fn shown_word() -> Text {
  if present.playback is some(playback) { return playback.turn.word }
  if present.is_players_turn {
    draft.letters
  } else {
    present.outlook.land.spell(present.rival_fields)
  }
}

fn advice(word: Str) -> Text {
  if present.playback is some(playback) { return report(playback.turn) }
  if present.is_rivals_turn { return "{saved.rival.title} is looking over the fields…" }
  if present.is_players_turn and draft.letters.is_empty() { return prompt() }
  if not draft.is_on_the_land { return "No chain of touching fields spells {word}." }
  if draft.refusal is some(refusal) { return explain(refusal, word) }
  appraise(present.outlook.effect(draft.fields), word)
}

fn prompt() -> Text {
  last = present.settled_game.turns.last()
    else return "Spell a word that touches your blue land. Aim for the gold dots."
  "{move_made(last.family, last.word)}. Your turn."
}

fn report(turn: Turn) -> Text {
  move = move_made(turn.family, turn.word)
  "{move}. The kingdom pays you {turn.tax.player} and {saved.rival.title} {turn.tax.rival}."
}

fn explain(refusal: Refusal, word: Str) -> Text {
  match refusal {
    :harvest_is_in => "The harvest is in."
    :not_a_chain => "Each field has to touch the one before it."
    :guarded => "{saved.rival.title}’s fields can’t be taken while they’re in the shadow."
    :too_short => "Keep going. A word needs at least three letters."
    :unknown_word => "{word} isn’t in the word list."
    :already_played => "{word} has already been played in this game."
    :not_connected => "{word} is a word, but it doesn’t touch your land."
  }
}

fn appraise(effect: Effect, word: Str) -> Text {
  if effect.gained == 0 {
    return "{word} is a word, but it adds no coins to your forecast."
  }

  gain = "{word} adds {coins(effect.gained)} to your forecast"
  if effect.taken == 0 {
    "{gain}."
  } else {
    "{gain}, and takes {effect.taken} from {saved.rival.title}’s."
  }
}
