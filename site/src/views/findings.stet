// What the page makes of the open chapter.
import ../desk
import ../rules/linchpin { Linchpin }
import ../rules/reading { Stretch }
import ../rules/wording
import ./scenes { Scenes }
import ./sides { Sides }
import ./spotlit { Spotlit }
import ./steps { TryIt }
import ./twists { LinkToTwists, Twists }

pub view Findings() {
  <StretchNotice label="Slack" stretches={desk.slack} class="warning" id="slack-note">
    "go slack: nobody is torn"
  </StretchNotice>
  <StretchNotice label="Stalled" stretches={desk.stalled} class="danger" id="stalled-note">
    "are stalled: the cast stays tangled"
  </StretchNotice>
  <Sides/>
  if not desk.here.web.ties.is_empty() {
    <section aria-label="Linchpin">
      <h2 class="eyebrow">"The linchpin"</h2>
      if desk.linchpin is some(found) {
        <LinchpinCard found={found}/>
      } else {
        <p class="muted">{wording.no_linchpin}</p>
      }
    </section>
    <Scenes key={desk.at}/>
  }
  <Twists/>
  <Turns/>
}

// Shows only if the open chapter is in one of the stretches. `children` says what's wrong there.
view StretchNotice(label: Str, stretches: [Stretch], children: view(), ...p) {
  if stretches.first_where(stretch => stretch.has(desk.at)) is some(stretch) {
    <section aria-label={label}>
      <p class="alert" ...>
        "Chapters {stretch.first + 1} to {stretch.last + 1} "
        children()
        ", and no tie turns. "
        <LinkToTwists/>
      </p>
    </section>
  }
}

view LinchpinCard(found: Linchpin) {
  live pair = found.reversal.pair

  <Spotlit ids={[@pair.low, @pair.high]} class="linchpin">
    <h3>{wording.what_if(desk.story.names, found.reversal)}</h3>
    <p>{wording.consequences(desk.story.names, found.reversal)}</p>
    if found.equals > 0 {
      <p class="muted">{wording.equals(found)}</p>
    }
    <TryIt class="try" pair={@pair} bond={found.reversal.bond.opposite()}/>
  </Spotlit>
}

view Turns() {
  <section aria-label="Turns">
    <h2 class="eyebrow">"What turns in this chapter"</h2>
    if desk.here.turns.is_empty() { <p class="muted">"No tie begins, ends or flips here."</p> }
    <ul class="turns">
      for turn in desk.here.turns key turn.pair {
        <li data-bond={turn.after}>{wording.turn(desk.story.names, desk.here.web, turn)}</li>
      }
    </ul>
  </section>
}
