import icons { Icon }
import ../commands
import ../edits
import ../rules/salvage { Salvage }
import ../rules/wording
import ../shelf
import ./novel_menu { NovelMenu }

pub view Masthead() {
  <header>
    <img src="/mark.svg" alt="" width="30" height="30"/>
    <h1>"Character Loyalty Web"</h1>
    <NovelMenu/>
    <div class="tools">
      <button
        class="icon ghost"
        aria-label="Undo"
        data-tip="Undo"
        disabled={not shelf.can_undo}
        on.click={edits.undo()}
      >
        <Icon name={icons.undo_2}/>
      </button>
      <button
        class="icon ghost"
        aria-label="Redo"
        data-tip="Redo"
        disabled={not shelf.can_redo}
        on.click={edits.redo()}
      >
        <Icon name={icons.redo_2}/>
      </button>
      <button
        class="icon ghost"
        aria-label="How it works"
        data-tip="How it works"
        on.click={commands.show_help(true)}
      >
        <Icon name={icons.circle_question_mark}/>
      </button>
    </div>
  </header>
  if shelf.damaged_text is some(text) {
    <div class="alert danger" id="unreadable" role="alert">
      <p>{wording.unread_notice(Salvage.of(text).unread())}</p>
    </div>
  }
}
