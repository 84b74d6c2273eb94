import icons { Icon }
import widgets/menus
import ../desk
import ../edits
import ../rules/wording

pub view AddCharacter() {
  <menus.Popover
    id="add-character"
    class="primary"
    aria-label="Add character"
    popup_label="New character"
    disabled={desk.is_trying}
  >
    view label() {
      <Icon name={icons.user_plus}/>"Add" <span class="wide-only">"character"</span>
    }
    <NameForm/>
  </menus.Popover>
}

// The form stays open, so that a whole cast can be typed in one go.
view NameForm() {
  var name = ""
  var problem: Text? = none

  fn submit() {
    edits.introduce(@name) catch refusal {
      @problem = wording.name_problem(refusal)
      return
    }

    (@name, @problem) = ("", none)
  }

  <form on.submit={submit()}>
    <label>
      "Who enters in chapter {desk.at + 1}?"
      <input autofocus autocomplete="off" value={edit @name} on.input={@problem = none}/>
    </label>
    if @problem is some(message) { <p class="danger" role="alert">{message}</p> }
    <footer><button>"Add to the cast"</button></footer>
  </form>
}
