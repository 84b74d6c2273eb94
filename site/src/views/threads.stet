// What's drawn behind the portraits: the uneasy triangles and the ties.
import ../desk
import ../hand
import ../rules/bends { Bend, bends, largest_cast }
import ../rules/novel { Spots }
import ../rules/web { Bond, Id, Pair }

// The drawing stretches with the board, and its style sheet keeps the strokes from stretching.
pub view Threads(spots: Spots) {
  live bent = bends(desk.here.web.ties.keys(), spots, desk.story.names)

  // In a larger cast, drawing each tie twice would slow a drag.
  live has_verges = spots.size <= largest_cast

  <svg
    class.verged={@has_verges}
    viewBox="0 0 100 100"
    preserveAspectRatio="none"
    role="group"
    aria-label="Ties"
  >
    <g class="strain">
      for triangle in desk.here.uneasy key triangle {
        <path
          class="triangle"
          class.dimmed={desk.is_dimmed(triangle.corners())}
          d={outline(spots, @bent, triangle.corners())}
        />
      }
    </g>
    // A click that's only near a tie counts too, but never in place of one that's right on another.
    for pair in if @has_verges { desk.here.web.ties.keys() } else { [] } key pair {
      <path
        class="verge"
        class.selected={desk.selection == :tie(pair) or desk.has_step(pair)}
        role="presentation"
        d={through(spots, @bent, [pair.low, pair.high])}
        on.click={desk.select(:tie(pair))}
      />
    }
    for pair, bond in desk.here.web.ties key pair {
      <Tie pair={pair} bond={bond} line={through(spots, @bent, [pair.low, pair.high])}/>
    }
    if hand.tool.draws is some(stance)
        and hand.grip is some(held)
        and spots.get(held.id) is some(start) {
      <g class="sketch {stance.name}">
        <path class="thread" d="M {start.x} {start.y} L {held.spot.x} {held.spot.y}"/>
      </g>
    }
  </svg>
}

view Tie(pair: Pair, bond: Bond, line: Str) {
  <g
    class="tie {bond.name}"
    class.dimmed={desk.is_dimmed([pair.low, pair.high])}
    class.selected={desk.selection == :tie(pair) or desk.has_step(pair)}
    role="button"
    tabindex="-1"
    on.click={desk.select(:tie(pair))}
    on.keydown.enter={desk.select(:tie(pair))}
    aria-label="{desk.names(pair)}: {bond.name}"
  >
    <path class="grip" d={line}/>
    <path class="thread" d={line}/>
  </g>
}

// The path along the ties from each of these people to the next.
fn through(spots: Spots, bent: Map<Pair, Bend>, ids: [Id]) -> Text {
  var path = "M {place(spots[ids[0]].x, spots[ids[0]].y)}"
  for at in 1..ids.size {
    (from, to) = (ids[at - 1], ids[at])
    if bent.get(Pair.of(from, to)) is some(bend) {
      (near, far) = if from < to { (bend.first, bend.second) } else { (bend.second, bend.first) }
      path.add(" C {place(near.x, near.y)} {place(far.x, far.y)}")
    } else {
      path.add(" L")
    }

    path.add(" {place(spots[to].x, spots[to].y)}")
  }

  path
}

// Z draws the last side, unless that's bent.
fn outline(spots: Spots, bent: Map<Pair, Bend>, corners: List<Id>) -> Text {
  is_bent = bent.has(Pair.of(corners[0], corners[2]))
  "{through(spots, bent, if is_bent { corners + [corners[0]] } else { corners })} Z"
}

fn place(x: F64, y: F64) -> Text { "{x.to_fixed(1)} {y.to_fixed(1)}" }
