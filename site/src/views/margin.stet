// The column beside the web, which has the findings or else whatever is selected.
import icons { Icon }
import ../desk
import ./findings { Findings }
import ./person_sheet { PersonSheet }
import ./tie_sheet { TieSheet }

pub view Margin() {
  if desk.selection is some(selection) {
    <div class="back">
      <button class="ghost" on.click={desk.select(none)}>
        <Icon name={icons.arrow_left}/>"Back"
      </button>
    </div>
    <div class="notes" key={selection}>
      match selection {
        :person(id) => <PersonSheet id={id}/>
        :tie(pair) => <TieSheet pair={pair}/>
      }
    </div>
  } else {
    <div class="notes"><Findings/></div>
  }
}
