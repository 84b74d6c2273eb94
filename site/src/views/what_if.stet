// Sits over the board while the linchpin's reversal is being tried out.
import ../desk
import ../edits
import ../rules/linchpin { Reversal }
import ../rules/wording

pub view WhatIf(reversal: Reversal) {
  <div class="what-if" role="group" aria-label="What if">
    <p>{wording.what_if(desk.story.names, reversal)}</p>
    <button class="primary small" autofocus on.click={edits.keep_what_is_imagined()}>
      "Keep it from chapter {desk.at + 1}"
    </button>
    <button class="small outlined" on.click={desk.settle()}>"Never mind"</button>
  </div>
}
