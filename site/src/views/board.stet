// The web itself: portraits on a board, with the ties drawn behind them.
import avatar { Avatar }
import ../desk
import ../rules/novel { Spot }
import ../rules/web { Id }
import ../shelf
import ./threads { Threads }

live spots = Map.of(desk.here.web.roll(), id => (id, shelf.current.spot_of(id)))

pub view Board() {
  <div id="board" class="board">
    <Threads spots={@spots}/>
    for id, spot in @spots key id { <Portrait id={id} spot={spot}/> }
  </div>
  <Legend/>
}

view Portrait(id: Id, spot: Spot) {
  live times_caught = desk.here.times_caught(id)

  <button
    class="plain portrait"
    class.dimmed={desk.is_dimmed([id])}
    aria-label={desk.name(id)}
    aria-pressed={desk.selection == :person(id)}
    on.click={desk.select(:person(id))}
    style.left="{spot.x}%"
    style.top="{spot.y}%"
  >
    <Avatar name={desk.name(id)} class="face"/>
    if @times_caught > 0 { <span class="caught">{@times_caught}</span> }
    <span class="name">{desk.name(id)}</span>
  </button>
}

view Legend() {
  <ul class="legend" aria-label="Key">
    <li><span class="swatch allies"></span>"Allies"</li>
    <li><span class="swatch enemies"></span>"Enemies"</li>
    <li><span class="wedge"></span>"Uneasy triangle"</li>
    <li><span class="caught" aria-hidden="true">"1"</span>"Times caught between"</li>
  </ul>
}
