// The web itself: portraits on a board, with the ties drawn behind them.
import avatar { Avatar }
import widgets/menus
import ../desk
import ../hand
import ../rules/novel { Spot }
import ../rules/web { Id }
import ../rules/wording
import ./steps { TrialBanner }
import ./threads { Threads }
import ./tools { Hint }

// A larger cast than this gets smaller portraits and finer lines.
const roomy_cast = 14

live camps: List<List<Id>> = if desk.here.verdict is :divided(found) { found.sides() } else { [] }

pub view Board() {
  if desk.is_trying { <TrialBanner/> }
  <Hint/>
  <div
    id="board"
    class="board"
    class.crowded={hand.spots.size > roomy_cast}
    class.divided={not @camps.is_empty()}
    class.grouped={hand.is_grouped}
    class.gripped={hand.grip is not none}
    data-tool={hand.tool}
  >
    <Threads spots={hand.spots}/>
    for id, spot in hand.spots key id { <Portrait id={id} spot={spot}/> }
    if hand.spots.is_empty() {
      <div class="vacant">
        <h2>"The stage is empty"</h2>
        <p class="muted">"Start with your hero, a friend, and someone who stands in the way."</p>
        <button disabled={desk.is_trying} on.click={menus.open_menu("add-character")}>
          "Bring someone on"
        </button>
      </div>
    }
  </div>
  <footer>
    <Legend/>
    <label>
      <input
        type="checkbox"
        role="switch"
        checked={hand.is_grouped}
        on.change={hand.group_by_loyalty(checked)}
      />
      "Group by loyalty"
    </label>
  </footer>
}

view Portrait(id: Id, spot: Spot) {
  live times_caught = desk.here.times_caught(id)
  live camp = @camps.find_where(members => members.has(id))
  live is_chosen = desk.selection == :person(id) or hand.first_end == id or hand.grip?.target == id

  <button
    class="plain portrait"
    class.first={@camp == 0}
    class.second={@camp == 1}
    class.dimmed={desk.is_dimmed([id])}
    class.held={hand.grip?.id == id}
    aria-label={desk.name(id)}
    aria-describedby={@camp.map(side => key_to_camp(side))}
    aria-pressed={@is_chosen}
    style.left="{spot.x.round_to(1)}%"
    style.top="{spot.y.round_to(1)}%"
    on.pointerdown={hand.press(id, event.handle)}
    on.click={hand.click(id)}
    on.keydown={hand.nudge(id, event)}
  >
    <Avatar name={desk.name(id)} class="face"/>
    if @times_caught > 0 { <span class="caught">{@times_caught}</span> }
    <span class="name">{desk.name(id)}</span>
  </button>
}

fn key_to_camp(side: Int) -> HtmlName { "camp-{side}" }

view Legend() {
  <ul class="legend" aria-label="Key">
    <li><span class="swatch allies"></span>"Allies"</li>
    <li><span class="swatch enemies"></span>"Enemies"</li>
    <li><span class="wedge"></span>"Uneasy triangle"</li>
    <li><span class="caught" aria-hidden="true">"1"</span>"Times caught between"</li>
    for side, members in @camps key side {
      <li id={key_to_camp(side)} class.first={side == 0} class.second={side == 1}>
        <span class="token"></span>{wording.camp_name(desk.story.names, desk.here.web, members)}
      </li>
    }
  </ul>
}
