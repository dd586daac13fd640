// Buttons that act on the whole monastery.
import icons { Icon }
import ./workshop

pub view Toolbar() {
  <div class="toolbar" role="group" aria-label="Monastery">
    <button
      class="icon ghost"
      aria-label="Undo"
      data-tip="Undo"
      disabled={not workshop.can_undo}
      on.click={workshop.undo()}
    >
      <Icon name={icons.undo_2}/>
    </button>
    <button
      class="icon ghost"
      aria-label="Redo"
      data-tip="Redo"
      disabled={not workshop.can_redo}
      on.click={workshop.redo()}
    >
      <Icon name={icons.redo_2}/>
    </button>
    <button
      class="icon ghost"
      aria-label="Start over"
      data-tip="Start over"
      on.click={workshop.replace_with(workshop.lesson.start())}
    >
      <Icon name={icons.rotate_ccw}/>
    </button>
  </div>
}
