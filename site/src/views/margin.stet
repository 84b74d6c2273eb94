// The column beside the web, which has the findings or else whatever is selected.
import icons { Icon }
import widgets/tabs
import ../desk
import ./cast { Cast }
import ./findings { Findings }
import ./person_sheet { PersonSheet }
import ./tie_sheet { TieSheet }

table Leaf | label: Str {
  findings | "Findings"
  cast     | "Cast"
}

pub view Margin() {
  var leaf = Leaf.findings

  if desk.selection is some(selection) {
    <div class="back">
      <button class="ghost" on.click={desk.select(none)}>
        <Icon name={icons.arrow_left}/>"Back"
      </button>
    </div>
    <div class="notes" key={selection}>
      match selection {
        :person(id) => <PersonSheet id={id}/>
        :tie(pair) => <TieSheet pair={pair}/>
      }
    </div>
  } else {
    <tabs.Tabs
      id="margin"
      class="tabs"
      aria-label="Notes"
      items={Leaf.all}
      selected={@leaf}
      on.select={@leaf = value}
    >
      view label(choice) { {choice.label} }
    </tabs.Tabs>
    <tabs.Panel id="margin" class="notes">
      match @leaf {
        :findings => <Findings/>
        :cast => <Cast/>
      }
    </tabs.Panel>
  }
}
