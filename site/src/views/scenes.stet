// A card for each uneasy triangle, with a prompt for a scene.
import ../desk
import ../rules/prompts { Scene }
import ../rules/reading
import ./handfuls { Handfuls, handful }
import ./prompt { Prompt }
import ./spotlit { Spotlit }

pub view Scenes() {
  live scenes = prompts.scenes(desk.story.names, desk.readings, desk.at)

  <section aria-label="Scenes">
    <h2 class="eyebrow" id="scenes-heading">
      "Scenes to write · {desk.here.tension().with_noun("uneasy triangle", "uneasy triangles")}"
    </h2>
    if @scenes.is_empty() {
      <p class="muted">"Nobody is caught between. Give someone two allies who hate each other."</p>
    }
    <Handfuls total={@scenes.size} at_first={handful} more="Show more">
      view cards(count) {
        for scene in @scenes.first_items(count) key scene.people { <SceneCard scene={scene}/> }
      }
    </Handfuls>
  </section>
}

view SceneCard(scene: Scene) {
  var times_passed: Size = 0
  live prompt = scene.prompt(desk.at, @times_passed)

  <Spotlit ids={scene.people} class="scene">
    <h3>{scene.heading}</h3>
    <Prompt text={@prompt} about={scene.heading} on.another={@times_passed += 1}>
      <small class="muted age">{age(scene)}</small>
    </Prompt>
  </Spotlit>
}

fn age(scene: Scene) -> Text {
  match scene.cause {
    :torn(triangle) | :three_way(triangle) => {
      since = reading.uneasy_since(desk.readings, desk.at, triangle)
      if since == desk.at { "New in this chapter" } else { "Simmering since chapter {since + 1}" }
    }
    :knot => "This loop has an odd number of feuds"
  }
}
