import icons { Icon }
import ../commands
import ../edits
import ../shelf
import ./novel_menu { NovelMenu }

pub view Masthead() {
  <header>
    <img src="/mark.svg" alt="" width="30" height="30"/>
    <h1>"Character Loyalty Web"</h1>
    <NovelMenu/>
    <div class="tools">
      <button
        class="icon ghost"
        aria-label="Undo"
        data-tip="Undo"
        disabled={not shelf.can_undo}
        on.click={edits.undo()}
      >
        <Icon name={icons.undo_2}/>
      </button>
      <button
        class="icon ghost"
        aria-label="Redo"
        data-tip="Redo"
        disabled={not shelf.can_redo}
        on.click={edits.redo()}
      >
        <Icon name={icons.redo_2}/>
      </button>
      <button
        class="icon ghost"
        aria-label="How it works"
        data-tip="How it works"
        on.click={commands.show_help(true)}
      >
        <Icon name={icons.circle_question_mark}/>
      </button>
    </div>
  </header>
  if shelf.is_unreadable {
    <p class="alert danger" id="unreadable" role="alert">
      "The novels that were saved in this browser couldn’t be read, so this is the sample."
    </p>
  }
}
