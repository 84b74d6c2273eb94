import icons { Icon }
import ../commands
import ../desk
import ../edits
import ../history
import ./novel_menu { NovelMenu }
import ./unread { UnreadNotices }

pub view Masthead() {
  <header>
    <img src="/mark.svg" alt="" width="30" height="30"/>
    <h1>"Character Loyalty Web"</h1>
    <NovelMenu/>
    <div class="tools">
      <button
        class="icon ghost"
        aria-label="Undo"
        data-tip="Undo"
        disabled={desk.is_trying or not history.can_undo}
        on.click={edits.undo()}
      >
        <Icon name={icons.undo_2}/>
      </button>
      <button
        class="icon ghost"
        aria-label="Redo"
        data-tip="Redo"
        disabled={desk.is_trying or not history.can_redo}
        on.click={edits.redo()}
      >
        <Icon name={icons.redo_2}/>
      </button>
      <button
        class="icon ghost"
        aria-label="How it works"
        data-tip="How it works"
        on.click={commands.show_help(true)}
      >
        <Icon name={icons.circle_question_mark}/>
      </button>
    </div>
  </header>
  <UnreadNotices/>
}
