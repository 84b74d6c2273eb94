// A chapter-by-chapter web of a novel's friendships and feuds.
import widgets/dialog
import widgets/toasts
import widgets/tooltips
import ./aside
import ./commands
import ./damage
import ./history
import ./rules/library
import ./shelf
import ./views/board { Board }
import ./views/chapter_bar { ChapterBar }
import ./views/chart { Chart }
import ./views/help { Help }
import ./views/margin { Margin }
import ./views/masthead { Masthead }
import ./views/unsaved { UnsavedWarning }

// Undo can't bring a novel back, so none is taken off the shelf unless the writer has said yes.
claim before library.Library.remove(_, _) { dialog.confirm returned true }

// Nor is a text that couldn't be read discarded without a yes.
claim before damage.discard(_, _) { dialog.confirm returned true }
claim before aside.discard(_) { dialog.confirm returned true }

// No change to the open novel gets past Undo, or past the check that it doesn't reach back.
claim never uses shelf.replace_current except [history.commit, history.undo, history.redo]

view Page() {
  <div
    class="app"
    on.keydown={commands.press(event)}
    on.beforeinput={commands.confine_undo(event.handle)}
  >
    <Masthead/>
    <main class="desk">
      <section class="page" aria-label="The web">
        <ChapterBar/>
        <Board/>
      </section>
      <section class="chart" id="chart" aria-label="Tension"><Chart/></section>
      <section class="margin" aria-label="Notes" tabindex="-1"><Margin/></section>
    </main>
    if commands.shows_help { <Help on.close={commands.show_help(false)}/> }
    <UnsavedWarning/>
    <tooltips.Tooltips/>
    <toasts.ToastList/>
    <dialog.ConfirmDialog/>
  </div>
}
