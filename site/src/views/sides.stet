// The verdict on the open chapter: its two camps, or else its factions.
import ../desk
import ../rules/line_up { line_up }
import ../rules/wording
import ./spotlit { Spotlit }

pub view Sides() {
  live found = line_up(desk.story.names, desk.here.web, desk.here.verdict)
  live are_camps = desk.here.verdict is :divided(_)

  <section aria-label="Camps">
    <h2 id="verdict">{wording.headline(desk.here.web, desk.here.verdict)}</h2>
    if desk.here.web.ties.is_empty() {
      <p class="muted">"Join two characters as allies or enemies, and the findings appear here."</p>
    }
    <div class="groups">
      for side, group in @found.groups key group.members[0] {
        <Spotlit
          ids={group.members}
          tabindex="0"
          role="group"
          aria-label={group.heading}
          class="group"
          class.first={@are_camps and side == 0}
          class.second={@are_camps and side == 1}
        >
          <h3>{group.heading}</h3>
          <p>{desk.listed(group.members)}</p>
        </Spotlit>
      }
    </div>
    for remark in @found.remarks { <p class="muted">{remark}</p> }
  </section>
}
