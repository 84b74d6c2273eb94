// The heading of the open chapter, and the ways to turn the page.
import icons { Icon }
import widgets/menus
import widgets/toasts
import ../desk
import ../edits
import ../shelf
import ./add_character { AddCharacter }
import ./saved_field { SavedField }
import ./tools { Tools }

pub view ChapterBar() {
  <div class="bar">
    <Turners/>
    <div class="heading">
      <h2 class="eyebrow" id="chapter-number" aria-live="polite">
        "Chapter {desk.at + 1} of {desk.length}"
      </h2>
      <TitleField at={desk.at} key={(shelf.number, desk.at)}/>
    </div>
    <ChapterMenu/>
    <div class="actions"><Tools/><AddCharacter/></div>
  </div>
}

view Turners() {
  <div class="turners">
    <button
      class="icon ghost"
      aria-label="Previous chapter"
      disabled={desk.at == 0}
      on.click={desk.go_to(desk.at - 1)}
    >
      <Icon name={icons.chevron_left}/>
    </button>
    <button
      class="icon ghost"
      aria-label="Next chapter"
      disabled={desk.at == desk.length - 1}
      on.click={desk.go_to(desk.at + 1)}
    >
      <Icon name={icons.chevron_right}/>
    </button>
  </div>
}

view TitleField(at: Size) {
  <SavedField
    class="title"
    aria-label="Chapter title"
    placeholder="Untitled chapter"
    disabled={desk.is_trying}
    saved={desk.story.chapters.get(at)?.title else ""}
    on.save={edits.retitle_chapter(at, value)}
  />
}

view ChapterMenu() {
  fn remove() {
    is_last = desk.at == desk.length - 1
    fate = if is_last {
      ", and its notes with it"
    } else {
      ". Its notes have moved to the next one"
    }

    toasts.show("Chapter {desk.at + 1} is removed{fate}.")
    edits.remove_chapter()
  }

  <menus.Menu
    class="icon ghost"
    aria-label="Add or remove chapters"
    data-tip="Add or remove chapters"
    disabled={desk.is_trying}
  >
    view label() { <Icon name={icons.ellipsis}/> }
    <menus.MenuItem on.click={edits.insert_chapter(desk.at)}>
      "Insert a chapter before"
    </menus.MenuItem>
    <menus.MenuItem on.click={edits.insert_chapter(desk.at + 1)}>
      "Insert a chapter after"
    </menus.MenuItem>
    <menus.MenuItem disabled={desk.length == 1} on.click={remove()}>
      "Remove this chapter"
    </menus.MenuItem>
  </menus.Menu>
}
