// A field's letter, and the coins that the forecast says it will pay.
import ../rules/outlook { Outlook }
import ../rules/valley { Plot }
import ../state/keyboard
import ../wording
import ./dragging
import ./layout

pub view Field(field: Plot, outlook: Outlook, is_chosen: Bool) {
  letter = outlook.land.spell([field]).upper_ascii()
  coins = outlook.coins_due(field)

  <g
    id="field-{field}"
    class="field"
    class.shaded={outlook.forecast.first() is some(kingdom) and valley.is_shaded(field, kingdom)}
    transform={layout.center(field).translation()}
    role="button"
    aria-label={describe(field, outlook)}
    aria-pressed={is_chosen}
    tabindex={if field == keyboard.cursor { 0 } else { -1 }}
    on.pointerdown={dragging.press_on(field, event)}
    on.pointermove={}
    on.click={dragging.click_on(field)}
    on.keydown={keyboard.press_on_field(field, event)}
  >
    <path class="outline" d={layout.hexagon}/>
    // The key makes a replanted letter a new element, which sprouts.
    <text key={letter} class="letter" y="10">{letter}</text>
    if outlook.is_guarded(field) and outlook.mover == :player {
      <path class="padlock" d="M-5.5-25h11v8h-11ZM-4-25v-3a4 4 0 0 1 8 0v3h-2v-3a2 2 0 0 0-4 0v3Z"/>
    }
    for coin in 0..coins {
      <circle class="due" cx={coin * 10 - (coins - 1) * 5} cy="22" r="4.2"/>
    }
  </g>
}

fn describe(field: Plot, outlook: Outlook) -> Text {
  owner = match outlook.land.owners[field] {
    none => "unclaimed"
    some(:player) => "yours"
    some(:rival) if outlook.is_guarded(field) => "your rival's and locked"
    some(:rival) => "your rival's"
  }

  letter = outlook.land.spell([field]).upper_ascii()
  "{letter}, {owner}, {wording.coins(outlook.coins_due(field))} forecast"
}
