// The buttons that act on the whole study.
import icons { Icon }
import ../state/editing

pub view History() {
  <div class="row" style.gap="0">
    <button
      class="ghost icon"
      aria-label="Undo"
      data-tip="Undo"
      disabled={not editing.can_undo}
      on.click={editing.step_back()}
    >
      <Icon name={icons.undo_2}/>
    </button>
    <button
      class="ghost icon"
      aria-label="Redo"
      data-tip="Redo"
      disabled={not editing.can_redo}
      on.click={editing.step_forward()}
    >
      <Icon name={icons.redo_2}/>
    </button>
  </div>
}
