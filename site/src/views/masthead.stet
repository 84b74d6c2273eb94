import icons { Icon }
import ../edits
import ../shelf

pub view Masthead() {
  <header>
    <img src="/mark.svg" alt="" width="30" height="30"/>
    <h1>"Character Loyalty Web"</h1>
    <span>{shelf.current.title}</span>
    <div class="tools">
      <button
        class="icon ghost"
        aria-label="Undo"
        data-tip="Undo"
        disabled={not shelf.can_undo}
        on.click={edits.undo()}
      >
        <Icon name={icons.undo_2}/>
      </button>
      <button
        class="icon ghost"
        aria-label="Redo"
        data-tip="Redo"
        disabled={not shelf.can_redo}
        on.click={edits.redo()}
      >
        <Icon name={icons.redo_2}/>
      </button>
    </div>
  </header>
}
