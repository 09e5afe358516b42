// Which dialog is open, if any.
import storage
import ../state/looking_back
import ../state/present
import ./harvest { Harvest }
import ./help { Help }
import ./new_game { NewGame }

pub type Topic = help | new_game | harvest

var topic: Topic? = none
live knows_rules = storage.slot("shadow-tax-knows-rules", false)

pub fn open(wanted: Topic) { @topic = wanted }

pub fn close() {
  if @topic == Topic.help { @knows_rules.set(true) }
  @topic = none
}

task welcome {
  if not @knows_rules.value { open(:help) }
}

live is_harvest = present.settled_game.is_over()

task announce_harvest {
  restart on @is_harvest

  // Another tab may start a new game while this one shows the result.
  if not @is_harvest and @topic == Topic.harvest { close() }

  // The rival may play the last turn while the player is looking at an earlier one.
  await until not looking_back.is_open
  if @is_harvest and @topic is none { open(:harvest) }
}

pub view Dialogs() {
  match @topic {
    some(:help) => <Help/>
    some(:new_game) => <NewGame/>
    some(:harvest) => <Harvest/>
    none => {}
  }
}
