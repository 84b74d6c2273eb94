// The verdict on the open chapter: its two camps, or else its factions.
import ../desk
import ../rules/camps { Camps }
import ../rules/factions
import ../rules/web { Id }
import ../rules/wording
import ./spotlit { Spotlit }

// A longer list of alliances than this is only counted.
const most_named = 6

live web = desk.here.web

pub view Sides() {
  <section aria-label="Camps">
    <h2 id="verdict">{wording.headline(@web, desk.here.verdict)}</h2>
    match desk.here.verdict {
      :divided(found) => <TwoCamps found={found}/>
      :at_peace if @web.ties.is_empty() => {
        <p class="muted">
          "Join two characters as allies or enemies, and the findings appear here."
        </p>
      }
      :at_peace | :tangled => <Factions/>
    }
  </section>
}

view TwoCamps(found: Camps) {
  live unaligned = found.unaligned(@web)
  live pieces = camps.seating(@web.ties).map(seats => camps.count_pieces(seats)) else 0

  <div class="groups">
    <Group members={found.first.keys().sorted()} kind="camp" class="first"/>
    <Group members={found.second.keys().sorted()} kind="camp" class="second"/>
  </div>
  if not @unaligned.is_empty() {
    <p class="muted">"In neither camp: {desk.listed(@unaligned)}."</p>
  }
  if @pieces > 1 {
    <p class="muted">
      "The web is in {@pieces} pieces with no tie between them, so each could line up either way."
    </p>
  }
}

view Factions() {
  live groups = factions.factions(@web)
  live loners = @groups.filter(members => members.size == 1).flatten()
  live crossings = factions.crossings(@web, @groups).map(pair => desk.names(pair))

  <div class="groups">
    for members in @groups key members[0] {
      if members.size > 1 { <Group members={members} kind="faction"/> }
    }
  </div>
  if not @loners.is_empty() {
    <p class="muted">"In no faction: {desk.listed(@loners)}."</p>
  }
  if @crossings.size > most_named {
    <p class="muted">"{@crossings.size} alliances run across the lines."</p>
  } else if not @crossings.is_empty() {
    <p class="muted">"Allied across the lines: {@crossings.join("; ")}."</p>
  }
}

view Group(members: List<Id>, kind: Str, ...Spotlit) {
  <Spotlit ids={members} class="group" ...>
    <h3>"{wording.figurehead(desk.story.names, @web, members)}’s {kind}"</h3>
    <p>{desk.listed(members)}</p>
  </Spotlit>
}
