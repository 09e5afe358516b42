// The title, and the buttons that aren't part of a turn.
import icons { Icon }
import ./dialogs/dialogs

pub view Masthead() {
  <header>
    <h1>"The Shadow Tax"</h1>
    <button
      class="ghost icon"
      aria-label="New game"
      data-tip="New game"
      on.click={dialogs.open(:new_game)}
    >
      <Icon name={icons.rotate_ccw}/>
    </button>
  </header>
}
