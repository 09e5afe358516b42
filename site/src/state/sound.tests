import test_tabs { BrowserTab }
import ../helpers { click_fields, first_game, play, save_record, teeth, wait_for_turn }
import ../rules/record { Record }

data FakeSpeaker { is_unlocked: Bool }

FakeSpeaker is Speaker {
  fn is_allowed(self) -> Bool { @is_unlocked }
  fn play(self, _frequency: F64, _delay: F64) {}
}

fn pitches() -> List<F64> { Speaker.play.calls.map(call => call.args.frequency) }

// Pip answers with the four letters of MUSE, and the kingdom pays the player three coins.
fn hear_pips_answer(tab: BrowserTab) {
  tab.store(:local, "shadow-tax-sound", "true")
  save_record(tab, Record { moves: [teeth] })
  tab.reload()
  wait_for_turn(tab, 3)
}

test "each letter has a note, and each of the player's coins a chime"
    with test_tabs, Speaker = FakeSpeaker { is_unlocked: true } {
  hear_pips_answer(first_game())
  expect pitches() == [261.6, 293.7, 329.6, 392.0, 1046.4, 1174.8, 1318.4]
}

test "no notes pile up while the browser doesn't allow sound"
    with test_tabs, Speaker = FakeSpeaker { is_unlocked: false } {
  hear_pips_answer(first_game())
  expect pitches() == []
}

test "nothing sounds until sound is turned on"
    with test_tabs, Speaker = FakeSpeaker { is_unlocked: true } {
  tab = first_game()
  click_fields(tab, teeth)
  expect pitches() == []
  tab.click("Turn sound on")
  expect pitches() == [523.3]
}
