// One relationship: how it stands now, and its whole course through the book.
import ../desk
import ../edits
import ../rules/chapter { Stance, ties_after }
import ../rules/web { Pair }
import ./stance_picker { StancePicker, stance_label }

pub view TieSheet(pair: Pair) {
  live notes = desk.story.notes_on(pair)
  live away = [pair.low, pair.high].filter(id => not desk.here.web.people.has(id))

  <section aria-label="In this chapter">
    <h2>{desk.names(pair)}</h2>
    if @away.is_empty() {
      <StancePicker pair={pair}/>
      <p class="muted" id="reach">{reach(@notes)}</p>
    } else {
      <p class="muted">"This tie sleeps here, with {desk.listed(@away)} off stage."</p>
    }
  </section>
  <section aria-label="Through the book">
    <h3 class="eyebrow">"Through the book"</h3>
    <div class="course" aria-hidden="true">
      for at, reading in desk.readings key at {
        <span data-bond={reading.web.ties.get(pair)} class.open={at == desk.at}></span>
      }
    </div>
    if @notes.is_empty() {
      <p class="muted">"Nothing is noted between these two yet."</p>
    }
    for (at, stance) in @notes key at { <Note pair={pair} at={at} stance={stance}/> }
  </section>
}

view Note(pair: Pair, at: Size, stance: Stance) {
  // A note that only repeats what came before is the same as none, so that's how one is removed.
  fn remove() {
    edits.set_tie(pair, Stance.of(ties_after(desk.story.chapters[..at]).get(pair)))
  }

  <div class="note">
    <strong data-bond={stance.bond}>{stance_label(stance)}</strong>
    <button class="link" on.click={desk.go_to(at)}>"from chapter {at + 1}"</button>
    if at == desk.at {
      <button class="ghost small end" on.click={remove()}>"Remove this note"</button>
    }
  </div>
}

// Says which chapters a choice that's made now would cover.
fn reach(notes: [(Size, Stance)]) -> Text {
  start = "A change here holds from chapter {desk.at + 1}"
  (next, _) = notes.first_where(((at, _)) => at > desk.at) else return "{start} to the end."
  "{start} until the next note, in chapter {next + 1}."
}
