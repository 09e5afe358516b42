// The two purses, and how far off the harvest is.
import ../rules/land { Family }
import ../rules/route { turn_count }
import ../state/looking_back
import ../state/present
import ../state/saved

pub view Purses() {
  done = looking_back.turns_done

  <section class="purses" aria-label="Purses">
    <Purse family={:player} name="You"/>
    <div class="calendar">
      <span>
        if done == turn_count { "Harvest" } else { "Turn {done + 1} of {turn_count}" }
      </span>
      <progress aria-label="Turns until the harvest" max={turn_count} value={done}></progress>
    </div>
    <Purse family={:rival} name={saved.rival.title}/>
  </section>
}

view Purse(family: Family, name: Str) {
  coins = looking_back.purses.of(family)
  is_moving = looking_back.outlook.mover == family and looking_back.turns_done < turn_count

  <div class="purse {family.name}" class.moving={is_moving}>
    <span class="name">{name}</span>
    <strong key={coins} class="coins">"{coins}"</strong>
  </div>
}
