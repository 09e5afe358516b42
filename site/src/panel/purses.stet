// The two purses, and how far off the harvest is.
import ../rules/land { Family }
import ../rules/route { turn_count }
import ../state/shown
import ../wording { name_of }

pub view Purses() {
  <section class="purses" aria-label="Purses">
    <Purse family={:player}/>
    <div class="calendar">
      <span>
        if shown.turn == turn_count { "Harvest" } else { "Turn {shown.turn + 1} of {turn_count}" }
      </span>
      <progress aria-label="Turns until the harvest" max={turn_count} value={shown.turn}></progress>
    </div>
    <Purse family={:rival}/>
  </section>
}

view Purse(family: Family) {
  coins = shown.purses.of(family)
  is_moving = shown.outlook.mover == family and shown.turn < turn_count

  <div class="purse {family.name}" class.moving={is_moving}>
    <span class="name">{name_of(family)}</span>
    <strong key={coins} class="coins">"{coins}"</strong>
  </div>
}
