// The heading of the open chapter, and the ways to turn the page.
import icons { Icon }
import ../desk
import ./add_character { AddCharacter }

pub view ChapterBar() {
  <div class="bar">
    <div class="turners">
      <button
        class="icon ghost"
        aria-label="Previous chapter"
        disabled={desk.at == 0}
        on.click={desk.go_to(desk.at - 1)}
      >
        <Icon name={icons.chevron_left}/>
      </button>
      <button
        class="icon ghost"
        aria-label="Next chapter"
        disabled={desk.at == desk.length - 1}
        on.click={desk.go_to(desk.at + 1)}
      >
        <Icon name={icons.chevron_right}/>
      </button>
    </div>
    <div class="heading">
      <h2 class="eyebrow" id="chapter-number" aria-live="polite">
        "Chapter {desk.at + 1} of {desk.length}"
      </h2>
      <p class="title">{desk.story.chapters[desk.at].title}</p>
    </div>
    <AddCharacter/>
  </div>
}
