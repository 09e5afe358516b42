// Which dialog is open, if any.
import ./new_game { NewGame }

pub type Topic = new_game

var topic: Topic? = none

pub fn open(wanted: Topic) { @topic = wanted }

pub fn close() { @topic = none }

pub view Dialogs() {
  match @topic {
    some(:new_game) => <NewGame/>
    none => {}
  }
}
