// One relationship: how it stands now, and its whole course through the book.
import ../desk
import ../edits
import ../rules/trial { Position }
import ../rules/web { Pair }
import ../rules/wording
import ./move_note { MoveNote }
import ./note { Note }
import ./stance_picker { StancePicker, stance_label }

pub view TieSheet(pair: Pair) {
  live notes = desk.story.notes_on(pair)
  live next_note = desk.story.next_tie_note(desk.at, pair)
  live away = [pair.low, pair.high].filter(id => not desk.here.web.people.has(id))

  fn remove_note() {
    if desk.has_step(pair) { return desk.drop_step(Position { at: desk.at, pair }) }
    edits.remove_tie_note(pair)
  }

  <section aria-label="In this chapter">
    <h2>{desk.names(pair)}</h2>
    if @away.is_empty() {
      <StancePicker pair={pair}/>
      <p class="muted" id="reach">{wording.reach(desk.at, @next_note)}</p>
    } else {
      <p class="muted">"This tie sleeps here, with {desk.listed(@away)} off stage."</p>
    }
  </section>
  <section aria-label="Through the book">
    <h3 class="eyebrow">"Through the book"</h3>
    <div class="course" aria-hidden="true">
      for at, reading in desk.readings key at {
        <span data-bond={reading.web.ties.get(pair)} class.open={at == desk.at}></span>
      }
    </div>
    if @notes.is_empty() {
      <p class="muted">"Nothing is noted between these two yet."</p>
    }
    for (at, stance) in @notes key at {
      is_step = desk.trial.steps.has(Position { at, pair })
      <Note
        at={at}
        link="from chapter {at + 1}"
        removal={if is_step { "Drop this step" } else { "Remove this note" }}
        on.remove={remove_note()}
      >
        <span class="noted" data-bond={stance.bond}>{stance_label(stance)}</span>
        if is_step { <small class="muted on-trial">"on trial"</small> }
      </Note>
      <MoveNote pair={pair} from={at}/>
    }
  </section>
}
