// One character: how they stand with everyone else, and whether they're on stage.
import icons { Icon }
import widgets/toasts
import ../desk
import ../edits
import ../rules/reading
import ../rules/web { Id, Pair }
import ../rules/wording
import ./note { Note }
import ./saved_field { SavedField }
import ./spotlit { Spotlit }
import ./stance_picker { StancePicker }

pub view PersonSheet(id: Id) {
  live is_present = desk.here.web.people.has(id)

  <section aria-label="Character">
    <NameField id={id}/>
    <p class="muted" id="appearances">
      "On stage in {wording.chapters(reading.appearances(desk.readings, id))}."
    </p>
  </section>
  if @is_present { <Relations id={id}/> }
  <section aria-label="On stage">
    if @is_present {
      <button disabled={desk.is_trying} on.click={edits.set_on_stage(id, false)}>
        <Icon name={icons.log_out}/>"Write out from chapter {desk.at + 1}"
      </button>
    } else {
      <p>"{desk.name(id)} is off stage in this chapter, so their ties sleep."</p>
      <button disabled={desk.is_trying} on.click={edits.set_on_stage(id, true)}>
        <Icon name={icons.log_in}/>"Bring in from chapter {desk.at + 1}"
      </button>
    }
    <p class="muted" id="reach">
      {wording.reach(desk.at, desk.story.next_stage_note(desk.at, id))}
    </p>
  </section>
  <StageNotes id={id}/>
  <section aria-label="Deletion"><Deletion id={id}/></section>
}

view NameField(id: Id) {
  var problem: Text? = none

  // An undo or another tab may replace the name that was refused.
  task drop_stale_problem {
    restart on desk.name(id)

    @problem = none
  }

  fn rename(typed: Str) {
    @problem = none
    edits.rename(id, typed) catch refusal { @problem = wording.name_problem(refusal) }
  }

  <label>
    "Name"
    <SavedField
      class="name-field"
      saved={desk.name(id)}
      disabled={desk.is_trying}
      on.save={rename(value)}
    />
  </label>
  if @problem is some(message) { <p class="danger" role="alert">{message}</p> }
}

view Relations(id: Id) {
  live others = desk.here.web.roll().filter(other => other != id)

  <section aria-label="Ties">
    <h2 class="eyebrow">"Ties from chapter {desk.at + 1} on"</h2>
    if @others.is_empty() { <p class="muted">"Nobody else is on stage yet."</p> }
    for other in @others key other {
      pair = Pair.of(id, other)
      <Spotlit ids={[id, other]} class="relation">
        <button
          class="link"
          aria-label="The story of {desk.names(pair)}"
          on.click={desk.select(:tie(pair))}
        >
          {desk.name(other)}
        </button>
        <StancePicker pair={pair}/>
      </Spotlit>
    }
  </section>
}

view StageNotes(id: Id) {
  live notes = desk.story.stage_notes_on(id)

  <section aria-label="Entrances and exits">
    <h2 class="eyebrow">"Entrances and exits"</h2>
    if @notes.is_empty() { <p class="muted">"No entrance or exit is noted."</p> }
    for (at, enters) in @notes key at {
      <Note
        at={at}
        link="in chapter {at + 1}"
        is_fixed={desk.is_trying}
        on.remove={edits.remove_stage_note(id)}
      >
        if enters { "Enters" } else { "Exits" }
      </Note>
    }
  </section>
}

view Deletion(id: Id) {
  fn delete() {
    toasts.show("{desk.name(id)} is deleted. Undo brings them back.")
    edits.delete(id)
  }

  if desk.story.first_entrance(id) is some(first) and first < desk.at {
    <p class="muted">
      "A change never reaches back. To delete {desk.name(id)} altogether, "
      <button class="link" on.click={desk.go_to(first)}>"turn to chapter {first + 1}"</button>
      "."
    </p>
  } else {
    <button class="ghost danger" disabled={desk.is_trying} on.click={delete()}>
      <Icon name={icons.trash_2}/>"Delete from the novel"
    </button>
  }
}
