// A chapter-by-chapter web of a novel's friendships and feuds.
import widgets/dialog
import widgets/toasts
import widgets/tooltips
import ./hand
import ./views/board { Board }
import ./views/chapter_bar { ChapterBar }
import ./views/chart { Chart }
import ./views/margin { Margin }
import ./views/masthead { Masthead }

view Page() {
  <div class="app" on.keydown.escape={hand.let_go()}>
    <Masthead/>
    <main class="desk">
      <section class="page" aria-label="The web">
        <ChapterBar/>
        <Board/>
      </section>
      <section class="chart" aria-label="Tension"><Chart/></section>
      <section class="margin" aria-label="Notes" tabindex="-1"><Margin/></section>
    </main>
    <tooltips.Tooltips/>
    <toasts.ToastList/>
    <dialog.ConfirmDialog/>
  </div>
}
