// Tension by chapter. Each column is also the way to its chapter.
import icons { Icon }
import page
import ../desk
import ../edits
import ../rules/reading { Reading, Stretch }
import ../rules/wording

// A story with little tension keeps short bars, so that one triangle doesn't look like a climax.
const least_scale = 4
const columns_that_always_fit = 12

live scale = max(least_scale, max(peak(desk.readings), peak(desk.written_readings)))

fn peak(readings: [Reading]) -> Int { readings.map(it => it.tension()).max() else 0 }

pub view Chart() {
  // A long novel's chart scrolls sideways, and follows the open chapter.
  task follow_chapter {
    run while desk.length > columns_that_always_fit
    restart on desk.at

    await next_draw()
    plot = page.rect("#chart-scroller .plot") else return
    frame = page.rect("#chart-scroller") else return
    middle = plot.width * (F64(desk.at) + 0.5) / F64(desk.length)
    Window.scroll("chart-scroller", (middle - frame.width / 2.0).to_int_clamped(), 0)
  }

  <header>
    <h2>"Tension by chapter"</h2>
    <ul class="key" aria-label="Key to the chart">
      if desk.is_trying { <li><span class="dash"></span>"As written"</li> }
      <li><span class="chip torn"></span>"Torn loyalty"</li>
      <li><span class="chip three-way"></span>"Three-way feud"</li>
      <li><span class="mark divided"></span>"Two camps"</li>
      <li><span class="mark tangled"></span>"Tangled"</li>
    </ul>
  </header>
  <div class="scroller" id="chart-scroller">
    <div class="plot">
      for stretch in desk.slack key stretch.first {
        <Band class="slack" label="Slack" stretch={stretch}/>
      }
      for stretch in desk.stalled key stretch.first {
        <Band class="stalled" label="Stalled" stretch={stretch}/>
      }
      for at, chapter in desk.readings key at { <Column at={at} chapter={chapter}/> }
    </div>
    <button
      class="icon ghost more"
      aria-label="Add a chapter at the end"
      data-tip="Add a chapter at the end"
      disabled={desk.is_trying}
      on.click={edits.insert_chapter(desk.length)}
    >
      <Icon name={icons.plus}/>
    </button>
  </div>
}

view Band(label: Str, stretch: Stretch, ...div) {
  <div style.grid-column-start={stretch.first + 1} style.grid-column-end={stretch.last + 2} ...>
    <p><strong>{label}</strong><span>{wording.chapters([stretch])}</span></p>
  </div>
}

view Column(at: Size, chapter: Reading) {
  live three_way = chapter.three_way_feuds()
  live as_written = desk.written_readings.get(at)?.tension() else 0

  <button
    class="plain column"
    id="chapter-{at + 1}"
    aria-label="Chapter {at + 1}: {chapter.tension().with_noun("uneasy triangle", "uneasy triangles")}"
    aria-current={at == desk.at}
    data-tip={wording.chapter_name(desk.written, at)}
    style.grid-column-start={at + 1}
    on.click={desk.go_to(at)}
  >
    <span class="well">
      <span class="count">
        if chapter.tension() > 0 { "{chapter.tension()}" }
      </span>
      <span class="bar three-way" style.height="{height(@three_way)}%"></span>
      <span class="bar torn" style.height="{height(chapter.tension() - @three_way)}%"></span>
      if @as_written != chapter.tension() {
        <span class="as-written" style.bottom="{height(@as_written)}%"></span>
      }
    </span>
    <span class="foot">
      "{at + 1}"
      <span
        class="mark"
        class.divided={chapter.verdict is :divided(_)}
        class.tangled={chapter.verdict is :tangled}
      ></span>
    </span>
  </button>
}

fn height(triangles: Int) -> F64 { (100.0 * F64(triangles) / F64(@scale)).round_to(1) }
