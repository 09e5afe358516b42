// Which dialog is open, if any.
import ../state/session
import ./harvest { Harvest }
import ./new_game { NewGame }

pub type Topic = new_game | harvest

var topic: Topic? = none

pub fn open(wanted: Topic) { @topic = wanted }

pub fn close() { @topic = none }

live is_harvest = session.game.is_over()

task announce_harvest {
  restart on @is_harvest

  if @is_harvest and @topic is none { open(:harvest) }

  // Another tab may start a new game while this one shows the result.
  if not @is_harvest and @topic == Topic.harvest { close() }
}

pub view Dialogs() {
  match @topic {
    some(:new_game) => <NewGame/>
    some(:harvest) => <Harvest/>
    none => {}
  }
}
