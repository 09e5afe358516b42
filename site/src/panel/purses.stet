// The two purses, and how far off the harvest is.
import ../rules/land { Family }
import ../rules/route { turn_count }
import ../state/session

pub view Purses() {
  done = session.game.turns.size

  <section class="purses" aria-label="Purses">
    <Purse family={:player} name="You"/>
    <div class="calendar">
      <span>
        if done == turn_count { "Harvest" } else { "Turn {done + 1} of {turn_count}" }
      </span>
      <progress aria-label="Turns until the harvest" max={turn_count} value={done}></progress>
    </div>
    <Purse family={:rival} name={session.rival.title}/>
  </section>
}

view Purse(family: Family, name: Str) {
  coins = session.game.purses.of(family)
  is_moving = session.outlook.mover == family and not session.game.is_over()

  <div class="purse {family.name}" class.moving={is_moving}>
    <span class="name">{name}</span>
    <strong key={coins} class="coins">"{coins}"</strong>
  </div>
}
