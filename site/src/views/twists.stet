// A card for each change that would raise the open chapter's tension, with the best first.
import ../desk
import ../rules/pitch { no_twist, pitch, twists_at_first }
import ../rules/twists { Twist, twists }
import ./handfuls { Handfuls }
import ./prompt { Prompt }
import ./spotlit { Spotlit }
import ./steps { TryIt }

// The section outlasts its cards, so the focus stays here while the chapters are turned.
pub view Twists() {
  <section aria-label="Twists" id="twists" tabindex="-1"><TwistCards key={desk.at}/></section>
}

view TwistCards() {
  live found = twists(desk.here.web)

  <h2 class="eyebrow" id="twists-heading">
    "To raise the tension · {@found.size.with_noun("twist", "twists")}"
  </h2>
  if @found.is_empty() { <p class="muted">{no_twist}</p> }
  <Handfuls total={@found.size} at_first={twists_at_first} more="More twists">
    view cards(count) {
      for rank, twist in @found.first_items(count) key (twist.pair, twist.bond) {
        <TwistCard twist={twist} rank={rank}/>
      }
    }
  </Handfuls>
}

pub view LinkToTwists() {
  fn go() {
    Window.focus("twists")
    Window.scroll_to("twists")
  }

  <button class="link" on.click={go()}>"See the twists"</button>
}

view TwistCard(twist: Twist, rank: Size) {
  var times_passed: Size = 0
  live said = pitch(desk.story, desk.at, desk.here.web, twist)

  <Spotlit ids={@said.people} class="twist" data-bond={twist.bond}>
    <h3>{@said.change}</h3>
    <p class="effect">{@said.effect}</p>
    <Prompt
      text={@said.prompt(desk.at, rank, @times_passed)}
      about={@said.change}
      on.another={@times_passed += 1}
    >
      <TryIt pair={twist.pair} bond={twist.bond} aria-label="Try it: {@said.change}"/>
    </Prompt>
  </Spotlit>
}
