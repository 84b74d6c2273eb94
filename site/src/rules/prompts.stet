// Writes scene prompts. They use no pronouns for one person, since the page doesn't know any.
import ./knot { shortest_knot }
import ./naming { Names }
import ./reading { Reading }
import ./triangles { Triangle }
import ./web { Id, Ties, Web }
import ./wording { listed }

pub type Cause = torn(Triangle) | three_way(Triangle) | knot

// `takes` has several prompts for the same people, to choose among.
pub data Scene { cause: Cause, people: List<Id>, heading: Text, takes: List<Text> }

// One scene for each uneasy triangle, with the newest first. A chapter that's tangled without any
// has one for its shortest knot.
pub fn scenes(names: Names, readings: [Reading], at: Size) -> List<Scene> {
  scenes_at_end(cast_of(names, readings[at].web), readings[..at + 1])
}

fn cast_of(names: Names, web: Web) -> List<(Id, Text)> {
  require web.people.all(id => names.has(id))
  claim result.size == web.roll().size
  claim every at, entry in result { entry.0 == web.roll()[at] and names.get(entry.0) == entry.1 }

  web.roll().map(id => (id, names[id]))
}

pub proof fn scenes_stand(
  old_names: Names,
  names: Names,
  was: [Reading],
  now: [Reading],
  at: Size,
) {
  require at < was.size and at < now.size and identical(now[..at + 1], was[..at + 1])
  require every id in was[at].web.people { names.has(id) and names.get(id) == old_names.get(id) }
  claim if scenes(old_names, was, at) returns before { identical(scenes(names, now, at), before) }

  prove identical(now[at].web, was[at].web)

  (cast, old_cast) = (cast_of(names, now[at].web), cast_of(old_names, was[at].web))
  prove every index in 0..cast.size {
    cast[index].0 == old_cast[index].0 and was[at].web.people.has(cast[index].0)
  }
}

// This is shown no later chapter, and no name but of those on stage, so neither can affect it.
fn scenes_at_end(cast: [(Id, Text)], readings: [Reading]) -> List<Scene> {
  names = Map.of(cast, entry => entry)
  at = readings.size - 1
  here = readings[at]
  if here.uneasy.is_empty() and here.verdict == :tangled {
    loop_of_ties = shortest_knot(here.web) else panic("a tangled web has a knot")
    return [knot_scene(names, loop_of_ties)]
  }

  newest_first = here.uneasy.keys()
    .sorted_by(it => { (-reading.uneasy_since(readings, at, it), it.a, it.b, it.c) })
  newest_first.map(triangle => triangle_scene(names, here.web.ties, triangle))
}

// A scene starts at a take that depends on its people and its chapter, so neighbors seldom match.
pub fn Scene.prompt(self, at: Size, times_passed: Size) -> Text {
  start = @people.sum(id => id.floor_mod(@takes.size)) + at
  @takes[(start + times_passed) % @takes.size]
}

fn triangle_scene(names: Names, ties: Ties, triangle: Triangle) -> Scene {
  people = triangle.corners()
  torn = triangle.caught_between(ties) else return Scene {
    cause: :three_way(triangle),
    heading: "{listed(names, people)} are all at odds",
    takes: three_way_takes(names[triangle.a], names[triangle.b], names[triangle.c]),
    people,
  }

  rivals = people.filter(id => id != torn)
  Scene {
    cause: :torn(triangle),
    heading: "{names[torn]} is caught between {listed(names, rivals)}",
    takes: torn_takes(names[torn], names[rivals[0]], names[rivals[1]]),
    people,
  }
}

fn torn_takes(torn: Str, one: Str, other: Str) -> List<Text> {
  [
    "{one} and {other} each need {torn} on the same night, in different places. Write the hour in which {torn} chooses.",
    "{one} trusts {torn} with a secret that could ruin {other}. Then {other} asks {torn} a direct question.",
    "{torn} seats {one} and {other} at one table, sure that they only need to talk. Begin with the first thing that breaks.",
    "{other} finds something of {one}’s among {torn}’s things. {torn} has one sentence in which to explain.",
    "{one} asks {torn} for a small favor. Only halfway through does {torn} see what it will cost {other}.",
    "{torn} has told one lie to {one} and another to {other}, both kindly meant. Today the two stories meet.",
    "{other} is in danger, and only {one} can help. {torn} has to do the asking, and {one} names a price.",
    "{one} mocks {other} in company, and {torn} laughs. Write it as {other} sees it, from the doorway.",
    "{torn} carries an apology from {other} to {one}, and improves it on the way. {one} believes every word.",
    "{one} and {other} agree on one thing at last: {torn} has until morning to pick a side.",
    "{torn} can warn {other} of what {one} is planning, but only by revealing who told. Write the conversation that circles it.",
  ]
}

fn three_way_takes(one: Str, two: Str, three: Str) -> List<Text> {
  [
    "{one} comes to {two} with an offer: a truce, for just as long as it takes to bring down {three}.",
    "{one}, {two} and {three} are shut in together until morning. Which two are speaking by dawn?",
    "{three} learns something that would destroy {one}, but using it would hand {two} everything.",
    "{two} saves {three}’s skin, purely to spite {one}. Now there’s a debt, and neither can bear it.",
    "{one}, {two} and {three} each arrive at the meeting believing that the other two have made a deal.",
  ]
}

// `people` are in order round the loop.
fn knot_scene(names: Names, people: [Id]) -> Scene {
  (first, last) = (names[people[0]], names[people[people.size - 1]])
  between = listed(names, people[1..people.size - 1])
  Scene {
    cause: :knot,
    people: people.list(),
    heading: "{listed(names, people)} are caught in a loop of loyalties",
    takes: [
      "Something that {first} says in private passes through {between}, and reaches {last} changed.",
      "{first} and {last} both ask where {between} stand. Write the gathering at which they must all answer.",
    ],
  }
}
