import widgets/dialog
import widgets/shortcuts
import ../commands
import ../rules/reading { slack_length, stalled_length }

pub view Help(on.close) {
  <dialog.Dialog class="help" aria-label="How it works" on.close={on.close()}>
    <header>
      <h2>"How it works"</h2>
      <button on.click={on.close()}>"Close"</button>
    </header>
    <div class="columns">
      <div class="stack wide">
        <p>
          "Turn to a chapter, and draw what changes in it. A tie holds from there until the next note about the same two people, and never reaches back."
        </p>
        <p>
          "If a tie turns too soon or too late, choose it, and type another chapter’s number under that note. A note can’t move onto or past another about the same two, and neither its old chapter nor its new one can be before the open one."
        </p>
        <p>"To move a portrait, drag it, or Tab to it and press Shift with an arrow."</p>
        <Term name="Uneasy triangle">
          "Three people who are all tied, with one feud or three. With one, somebody is torn between two friends. The chart counts them."
        </Term>
        <Term name="Two camps">
          "Every alliance lies within a camp, and every feud runs between them. If there’s no such split, the cast is tangled. A portrait has the color and shape of its camp."
        </Term>
        <Term name="Faction">"A group that alliances hold together, with no feud inside it."</Term>
        <Term name="Linchpin">
          "The tie whose reversal would untangle the cast, or else would touch the most people, by moving them to the other side or turning their triangles over."
        </Term>
        <Term name="Slack">
          "At least {slack_length} chapters in a row in which nothing is tangled and no tie turns."
        </Term>
        <Term name="Stalled">
          "At least {stalled_length} chapters in a row in which the cast is tangled, but no tie turns."
        </Term>
        <Term name="Twist">
          "One change between two people on stage that would raise this chapter’s tension: a reversal, or a new alliance or feud. The greatest rise comes first."
        </Term>
        <Term name="Trial">
          "“Try it” shows the story with a twist or the linchpin’s reversal, as a step that isn’t saved. Add more steps in any chapter, that way or by changing a tie. Each holds until that pair’s next note or step, and can be dropped alone. Keep saves them all, and other changes wait until the trial ends."
        </Term>
        <p class="muted">
          "Your novels stay in this browser. To take one home, open the menu on its title and save it to a file."
        </p>
      </div>
      <shortcuts.Sheet commands={commands.all}/>
    </div>
  </dialog.Dialog>
}

view Term(name: Str, children: view()) {
  <div><h3>{name}</h3><p>children()</p></div>
}
