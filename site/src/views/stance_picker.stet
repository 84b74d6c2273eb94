import ../desk
import ../edits
import ../rules/chapter { Stance }
import ../rules/web { Pair }

pub table stance_label(stance: Stance) -> Str {
  :allies  => "Allies"
  :enemies => "Enemies"
  :untied  => "No tie"
}

// Shows how two characters stand in the open chapter, and changes it from there on.
pub view StancePicker(pair: Pair) {
  live current = Stance.of(desk.here.web.ties.get(pair))

  <div class="segmented" role="group" aria-label={desk.names(pair)}>
    for stance in Stance.all {
      <button
        class="small {stance.name}"
        aria-label="{desk.names(pair)}: {stance_label(stance)}"
        aria-pressed={stance == @current}
        on.click={if stance != @current { edits.set_tie(pair, stance) }}
      >
        {stance_label(stance)}
      </button>
    }
  </div>
}
