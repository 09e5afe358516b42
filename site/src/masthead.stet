// The title, and the buttons that aren't part of a turn.
import icons { Icon }
import ./dialogs/dialogs
import ./state/sound

pub view Masthead() {
  <header>
    <h1>"The Shadow Tax"</h1>
    <Tool
      label={if sound.is_on { "Turn sound off" } else { "Turn sound on" }}
      on.click={sound.toggle()}
    >
      <Icon name={if sound.is_on { icons.volume_2 } else { icons.volume_x }}/>
    </Tool>
    <Tool label="How to play" on.click={dialogs.open(:help)}><Icon name={icons.book_open}/></Tool>
    <Tool label="New game" on.click={dialogs.open(:new_game)}><Icon name={icons.rotate_ccw}/></Tool>
  </header>
}

view Tool(label: Str, children: view(), ...button) {
  <button class="ghost icon" aria-label={label} data-tip={label} ...>children()</button>
}
