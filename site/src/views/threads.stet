// What's drawn behind the portraits: the uneasy triangles and the ties.
import ../desk
import ../hand
import ../rules/bends { Bend, bends }
import ../rules/novel { Spots }
import ../rules/web { Bond, Id, Pair }

// With more on stage than this, a third path for every tie would slow a drag.
const most_with_cores = 15

data Line { key pair: Pair, bond: Bond, path: Text }

// The drawing stretches with the board, and its style sheet keeps the strokes from stretching.
pub view Threads(spots: Spots) {
  live bent = bends(desk.here.web.ties.keys(), spots, desk.story.names)
  live ends = Map.of(spots.keys(), id => (id, coordinates(spots[id].x, spots[id].y)))
  live lines = desk.here.web.ties.map((pair, bond) => {
    Line { pair, bond, path: through(@ends, @bent, [pair.low, pair.high]) }
  })

  live has_cores = spots.size <= most_with_cores

  <svg viewBox="0 0 100 100" preserveAspectRatio="none" role="group" aria-label="Ties">
    <g class="strain">
      for triangle in desk.here.uneasy key triangle {
        <path
          class="triangle"
          class.dimmed={desk.is_dimmed(triangle.corners())}
          d={outline(@ends, @bent, triangle.corners())}
        />
      }
    </g>
    // A verge is a tie's margin for clicks. They all lie under the threads.
    for line in @lines {
      <Target class="verge" line={line} is_button={not @has_cores}/>
    }
    for line in @lines {
      // A core takes the clicks that are right on the line, so that no other tie's verge gets them.
      // The thread can't, since a feud's has gaps.
      if @has_cores { <Target class="core" line={line} is_button/> }
      <path
        class="thread {line.bond.name}"
        class.dimmed={desk.is_dimmed([line.pair.low, line.pair.high])}
        d={line.path}
      />
    }
    if hand.tool.draws is some(stance)
        and hand.grip is some(held)
        and spots.get(held.id) is some(start) {
      <path
        class="sketch thread {stance.name}"
        d="M {start.x} {start.y} L {held.spot.x} {held.spot.y}"
      />
    }
  </svg>
}

fn is_selected(pair: Pair) -> Bool { desk.selection == :tie(pair) or desk.has_step(pair) }

// A part of a tie that takes the pointer. Only the uppermost is the tie's button, so that a screen
// reader is offered the tie once, and names it wherever the pointer is right on it.
view Target(line: Line, is_button: Bool, ...path) {
  <path
    ...
    class.tie={is_button}
    class.selected={is_selected(line.pair)}
    role={if is_button { "button" } else { "presentation" }}
    tabindex={if is_button { -1 } else { none }}
    aria-label={if is_button { "{desk.names(line.pair)}: {line.bond.name}" } else { none }}
    d={line.path}
    on.click={desk.select(:tie(line.pair))}
    on.keydown.enter={desk.select(:tie(line.pair))}
  />
}

// The path along the ties from each of these people to the next. `ends` has their coordinates.
fn through(ends: Map<Id, Text>, bent: Map<Pair, Bend>, ids: [Id]) -> Text {
  var path = "M {ends[ids[0]]}"
  for at in 1..ids.size {
    (from, to) = (ids[at - 1], ids[at])
    if bent.get(Pair.of(from, to)) is some(bend) {
      (near, far) = if from < to { (bend.first, bend.second) } else { (bend.second, bend.first) }
      path.add(" C {coordinates(near.x, near.y)} {coordinates(far.x, far.y)}")
    } else {
      path.add(" L")
    }

    path.add(" {ends[to]}")
  }

  path
}

// Z draws the last side, unless that's bent.
fn outline(ends: Map<Id, Text>, bent: Map<Pair, Bend>, corners: List<Id>) -> Text {
  is_bent = bent.has(Pair.of(corners[0], corners[2]))
  "{through(ends, bent, if is_bent { corners + [corners[0]] } else { corners })} Z"
}

fn coordinates(x: F64, y: F64) -> Text { "{x.to_fixed(1)} {y.to_fixed(1)}" }
