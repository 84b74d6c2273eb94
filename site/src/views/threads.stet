// What's drawn behind the portraits: the uneasy triangles and the ties.
import ../desk
import ../hand
import ../rules/novel { Spots }
import ../rules/web { Bond, Id, Pair }

// The drawing stretches with the board, and its style sheet keeps the strokes from stretching.
pub view Threads(spots: Spots) {
  <svg viewBox="0 0 100 100" preserveAspectRatio="none" role="group" aria-label="Ties">
    <g class="strain">
      for triangle in desk.here.uneasy key triangle {
        <path
          class="triangle"
          class.dimmed={desk.is_dimmed(triangle.corners())}
          d="{through(spots, triangle.corners())} Z"
        />
      }
    </g>
    for pair, bond in desk.here.web.ties key pair { <Tie pair={pair} bond={bond} spots={spots}/> }
    if hand.tool.draws is some(stance)
        and hand.grip is some(held)
        and spots.get(held.id) is some(start) {
      <g class="sketch {stance.name}">
        <path class="thread" d="M {start.x} {start.y} L {held.spot.x} {held.spot.y}"/>
      </g>
    }
  </svg>
}

view Tie(pair: Pair, bond: Bond, spots: Spots) {
  live line = through(spots, [pair.low, pair.high])

  <g
    class="tie {bond.name}"
    class.dimmed={desk.is_dimmed([pair.low, pair.high])}
    class.selected={desk.selection == :tie(pair) or desk.has_step(pair)}
    role="button"
    tabindex="-1"
    on.click={desk.select(:tie(pair))}
    on.keydown.enter={desk.select(:tie(pair))}
    aria-label="{desk.names(pair)}: {bond.name}"
  >
    <path class="grip" d={@line}/>
    <path class="thread" d={@line}/>
  </g>
}

fn through(spots: Spots, ids: [Id]) -> Text {
  points =
    ids.filter_map(id => spots.get(id)).map(spot => "{spot.x.to_fixed(1)} {spot.y.to_fixed(1)}")
  "M {points.join(" L ")}"
}
