// The column beside the web, which has the findings or else whatever is selected.
import icons { Icon }
import widgets/tabs
import ../desk { Selection }
import ./cast { Cast }
import ./findings { Findings }
import ./person_sheet { PersonSheet }
import ./steps { Steps }
import ./tie_sheet { TieSheet }

table Leaf | label: Str {
  findings | "Findings"
  cast     | "Cast"
}

pub view Margin() {
  var leaf = Leaf.findings

  if desk.is_trying { <Steps/> }
  if desk.selection is some(selection) {
    <Sheet key={selection} selection={selection}/>
  } else {
    <tabs.Tabs
      id="margin"
      class="tabs"
      aria-label="Notes"
      items={Leaf.all}
      selected={@leaf}
      on.select={@leaf = value}
    >
      view label(choice) { {choice.label} }
    </tabs.Tabs>
    <tabs.Panel id="margin" class="notes">
      match @leaf {
        :findings => <Findings/>
        :cast => <Cast/>
      }
    </tabs.Panel>
  }
}

view Sheet(selection: Selection) {
  // On a phone the sheet opens below the chart, where it would go unnoticed.
  task come_into_view {
    await next_draw()
    Window.scroll_into_view("sheet")
  }

  <div class="sheet" id="sheet">
    <div class="back">
      <button class="ghost" autofocus on.click={desk.select(none)}>
        <Icon name={icons.arrow_left}/>"Back"
      </button>
    </div>
    <div class="notes">
      match selection {
        :person(id) => <PersonSheet id={id}/>
        :tie(pair) => <TieSheet pair={pair}/>
      }
    </div>
  </div>
}
