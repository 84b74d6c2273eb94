// A chapter-by-chapter web of a novel's friendships and feuds.
import widgets/toasts
import widgets/tooltips
import ./desk
import ./views/findings { Findings }
import ./views/chart { Chart }
import ./views/board { Board }
import ./views/chapter_bar { ChapterBar }

view Page() {
  <div class="app">
    <header class="masthead">
      <img src="/mark.svg" alt="" width="30" height="30"/>
      <h1>"Character Loyalty Web"</h1>
      <span>{desk.novel.title}</span>
    </header>
    <main class="desk">
      <section class="page" aria-label="The web">
        <ChapterBar/>
        <Board/>
      </section>
      <section class="chart" aria-label="Tension"><Chart/></section>
      <section class="margin" aria-label="Findings"><div class="notes"><Findings/></div></section>
    </main>
    <tooltips.Tooltips/>
    <toasts.ToastList/>
  </div>
}
