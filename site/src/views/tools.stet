import icons { Icon }
import ../desk
import ../hand { Tool }

pub view Tools() {
  <div class="segmented" role="group" aria-label="Tool">
    for tool in Tool.all {
      <button class={tool.name} aria-pressed={tool == hand.tool} on.click={hand.pick_up(tool)}>
        match tool {
          :move => <Icon name={icons.mouse_pointer_2}/>
          :ally => <Icon name={icons.handshake}/>
          :feud => <Icon name={icons.swords}/>
        }
        {tool.label}
      </button>
    }
  </div>
}

// Says what the tool in hand does next.
pub view Hint() {
  live kind = if hand.tool == :ally { "allies" } else { "enemies" }

  <p class="hint" id="hint" role="status">
    if desk.here.web.people.is_empty() {
      ""
    } else if desk.here.web.people.size == 1 {
      "Add someone else, and then join the two."
    } else if hand.tool == :move {
      "Choose a character or a tie to change it, or take up Ally or Feud to draw one."
    } else if hand.first_end is some(id) and desk.here.web.people.has(id) {
      "Now choose who {desk.name(id)} becomes {@kind} with."
    } else {
      "Drag between two characters, or choose one and then the other, to make them {@kind}."
    }
  </p>
}
