// The two purses, and how far off the harvest is.
import ../rules/land { Family }
import ../rules/route { turn_count }
import ../state/saved
import ../state/shown

pub view Purses() {
  <section class="purses" aria-label="Purses">
    <Purse family={:player} name="You"/>
    <div class="calendar">
      <span>
        if shown.turn == turn_count { "Harvest" } else { "Turn {shown.turn + 1} of {turn_count}" }
      </span>
      <progress aria-label="Turns until the harvest" max={turn_count} value={shown.turn}></progress>
    </div>
    <Purse family={:rival} name={saved.rival.title}/>
  </section>
}

view Purse(family: Family, name: Str) {
  coins = shown.purses.of(family)
  is_moving = shown.outlook.mover == family and shown.turn < turn_count

  <div class="purse {family.name}" class.moving={is_moving}>
    <span class="name">{name}</span>
    <strong key={coins} class="coins">"{coins}"</strong>
  </div>
}
