// The open novel's title, which is also the way to the others and to what's done with a whole one.
import icons { Icon }
import widgets/dialog
import widgets/menus
import ../desk
import ../edits
import ../rules/novel { Novel }
import ../rules/sample
import ../shelf
import ./files { OpenFile }

type Form = starting | renaming | opening

// This only guards against a slip of the finger, and more chapters can be added afterward.
type StartingLength = Size where 1 <= it <= 200

pub view NovelMenu() {
  var form: Form? = none

  <menus.Menu class="ghost novel" id="novel-menu" popup_label="Novels">
    view label() {
      <span>{shelf.current.label()}</span><Icon name={icons.chevron_down}/>
    }
    for number in shelf.novels.keys().sorted() {
      <menus.RadioItem
        checked={number == shelf.number}
        on.click={if number != shelf.number { desk.open(number) }}
      >
        {shelf.novels.get(number)?.label() else ""}
      </menus.RadioItem>
    }
    <hr/>
    <menus.MenuItem on.click={files.download_handout()}>"Download the notes"</menus.MenuItem>
    <menus.MenuItem on.click={files.download_novel()}>"Save to a file"</menus.MenuItem>
    <menus.MenuItem on.click={@form = :opening}>"Open a file…"</menus.MenuItem>
    <hr/>
    <menus.MenuItem disabled={desk.is_trying} on.click={@form = :renaming}>
      "Rename…"
    </menus.MenuItem>
    <menus.MenuItem on.click={edits.start_novel(sample.salt_ledger())}>
      "Add a fresh sample"
    </menus.MenuItem>
    <menus.MenuItem class="danger" disabled={desk.is_trying} on.click={delete_novel()}>
      "Delete this novel…"
    </menus.MenuItem>
  </menus.Menu>
  <button class="outlined" aria-label="New novel" on.click={@form = :starting}>
    <Icon name={icons.feather}/><span class="wide-only">"New novel"</span>
  </button>
  match @form {
    some(:starting) => <NewNovel on.close={@form = none}/>
    some(:renaming) => <Rename key={shelf.number} on.close={@form = none}/>
    some(:opening) => <OpenFile on.close={@form = none}/>
    none => {}
  }
}

view NewNovel(on.close) {
  var title = ""
  var length: Int? = 12
  live valid_length = StartingLength.of(@length else 0)

  fn start() {
    edits.start_novel(Novel.blank(@title, @valid_length else return))
    on.close()
  }

  <dialog.Dialog aria-label="Start a novel" on.close={on.close()}>
    <form on.submit={start()}>
      <h2>"Start a novel"</h2>
      <label>"Title" <input autofocus autocomplete="off" value={edit @title}/></label>
      <label>"Chapters" <input inputmode="numeric" value={edit @length}/></label>
      if @valid_length is none {
        <p class="danger" role="alert">"Start with 1 to 200 chapters. You can add more later."</p>
      }
      <footer>
        <button type="button" on.click={on.close()}>"Cancel"</button>
        <button class="primary" disabled={@valid_length is none}>"Start"</button>
      </footer>
    </form>
  </dialog.Dialog>
}

view Rename(on.close) {
  var title = shelf.current.title

  fn save() {
    edits.retitle_novel(@title)
    on.close()
  }

  <dialog.Dialog aria-label="Rename the novel" on.close={on.close()}>
    <form on.submit={save()}>
      <label>"Title" <input autofocus autocomplete="off" value={edit @title}/></label>
      <footer>
        <button type="button" on.click={on.close()}>"Cancel"</button>
        <button class="primary">"Rename"</button>
      </footer>
    </form>
  </dialog.Dialog>
}

action delete_novel() {
  skip if running

  number = shelf.number
  question = "Delete “{shelf.current.label()}”?"
  if await dialog.confirm(
    question,
    detail: "This can’t be undone.",
    accept: "Delete",
    is_destructive: true,
  ) {
    edits.delete_novel(number)
  }
}
