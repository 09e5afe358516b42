// A field's letter, and the coins that the forecast says it will pay.
import ../rules/outlook { Outlook }
import ../rules/valley { Plot }
import ./layout

pub view Field(field: Plot, outlook: Outlook, is_chosen: Bool, on.tap) {
  coins = outlook.coins_due(field)

  <g
    id="field-{field}"
    class="field"
    class.shaded={outlook.forecast.first() is some(kingdom) and valley.is_shaded(field, kingdom)}
    transform={layout.center(field).translation()}
    role="button"
    aria-label={describe(field, outlook)}
    aria-pressed={is_chosen}
    tabindex="-1"
    on.click={on.tap()}
    on.keydown.space.prevent={on.tap()}
  >
    <path class="outline" d={layout.hexagon}/>
    <text class="letter" y="10">{outlook.land.spell([field]).upper_ascii()}</text>
    for coin in 0..coins {
      <circle class="due" cx={coin * 10 - (coins - 1) * 5} cy="22" r="4.2"/>
    }
  </g>
}

fn describe(field: Plot, outlook: Outlook) -> Text {
  owner = match outlook.land.owners[field] {
    none => "unclaimed"
    some(:player) => "yours"
    some(:rival) => "your rival's"
  }

  letter = outlook.land.spell([field]).upper_ascii()
  "{letter}, {owner}, {outlook.coins_due(field).with_noun("coin", "coins")} forecast"
}
