// The steps of the trial, and the ways to add one, drop one, keep them all or drop them all.
import icons { Icon }
import ../desk
import ../edits
import ../rules/chapter { Stance }
import ../rules/trial { Position }
import ../rules/web { Bond, Pair }
import ../rules/wording

pub view TryIt(pair: Pair, bond: Bond, ...button) {
  <button class="small outlined" on.click={try_it(pair, bond)} ...>
    <Icon name={icons.arrow_left_right}/>"Try it"
  </button>
}

// On a phone the findings are far below the chart, which has the steps just under it.
fn try_it(pair: Pair, bond: Bond) {
  desk.add_step(pair, Stance.of(bond))
  Window.scroll_into_view("chart")
}

// Sits over the board, which on a phone is out of sight of the steps.
pub view TrialBanner() {
  fn go() {
    Window.focus("trial")
    Window.scroll_into_view("trial")
  }

  <p class="banner" id="trial-banner" role="status">
    "You’re trying out changes to ties. {wording.waiting_for_trial} "
    <button class="link" on.click={go()}>"See the steps"</button>
  </p>
}

pub view Steps() {
  live count = desk.trial.steps.size

  <section class="trial" id="trial" aria-label="Trial" tabindex="-1">
    <h2 class="eyebrow" aria-live="polite">"On trial · {@count.with_noun("step", "steps")}"</h2>
    <ol>
      for position in desk.trial.by_chapter() key position {
        if desk.trial.steps.get(position) is some(stance) {
          <Step position={position} stance={stance}/>
        }
      }
    </ol>
    <small class="muted">"No step is saved yet. {wording.waiting_for_trial}"</small>
    <footer>
      <button class="primary small" autofocus on.click={edits.keep_trial()}>
        if @count == 1 and desk.trial.start() is some(start) {
          "Keep it from chapter {start + 1}"
        } else {
          "Keep these {@count} steps"
        }
      </button>
      <button class="small outlined" on.click={desk.end_trial()}>"Never mind"</button>
    </footer>
  </section>
}

view Step(position: Position, stance: Stance) {
  live change = wording.step(desk.story.names, position.pair, stance)

  <li class="step">
    <button class="link" aria-current={position.at == desk.at} on.click={desk.go_to(position.at)}>
      "Chapter {position.at + 1}: {@change}"
    </button>
    <button
      class="ghost small"
      aria-label="Drop the step in chapter {position.at + 1}: {@change}"
      on.click={desk.drop_step(position)}
    >
      "Drop"
    </button>
  </li>
}
