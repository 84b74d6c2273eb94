// The field under a tie's note, which sends it to another chapter.
import unicode
import ../desk
import ../edits
import ../rules/story { MoveProblem }
import ../rules/web { Pair }
import ../rules/wording

pub view MoveNote(pair: Pair, from: Size) {
  var typed = ""
  var problem: MoveProblem? = none

  // What stood in the way may have gone, or another chapter may be open.
  task drop_stale_problem {
    restart on desk.story, desk.at

    @problem = none
  }

  fn move() {
    number = unicode.trim(@typed).bytes.parse_digits(10) else fail MoveProblem.no_such_chapter
    edits.move_tie_note(pair, from, number - 1)
    (@typed, @problem) = ("", none)

    // The focus follows the note to its link, since a field would keep Undo's keys for itself.
    Window.focus("note-{number}")
  }

  // Under the last note on the screen, the reason would otherwise be out of sight.
  fn say_why(refusal: MoveProblem) {
    @problem = refusal
    Window.scroll_into_view("refusal-{from + 1}")
  }

  fn turn_back(at: Size) {
    desk.go_to(at)
    Window.focus("move-{from + 1}")
  }

  <form class="move" on.submit={move() catch refusal { say_why(refusal) }}>
    <label>
      "Move to chapter"
      <input
        id="move-{from + 1}"
        inputmode="numeric"
        autocomplete="off"
        aria-label="Move to chapter, from chapter {from + 1}"
        aria-describedby={if @problem is none { none } else { "refusal-{from + 1}" }}
        aria-invalid={@problem is not none}
        disabled={desk.is_trying}
        value={edit @typed}
        on.input={@problem = none}
      />
    </label>
    <button
      class="small"
      aria-label="Move the note in chapter {from + 1}"
      disabled={desk.is_trying}
    >
      "Move"
    </button>
    if @problem is some(refusal) {
      <p class="danger" id="refusal-{from + 1}" role="alert">
        {wording.move_problem(refusal, desk.length)}
        if refusal is :reaches_back(at) {
          " To move it, first "
          <button type="button" class="link" on.click={turn_back(at)}>
            "turn to chapter {at + 1}"
          </button>
          "."
        }
      </p>
    }
  </form>
}
