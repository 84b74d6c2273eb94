import ./sample

fn scenes_of(at: Size) -> List<Scene> {
  story = sample.salt_ledger().story
  scenes(story.names, reading.read_story(story), at)
}

test "each uneasy triangle has a scene that names who is caught, with the newest first" {
  expect scenes_of(3).map(scene => scene.heading) == [
    "Corin is caught between Ines and Lord Voss",
    "Lord Voss is caught between Sable and Abbot Hale",
    "Sable, Wren and Abbot Hale are all at odds",
    "Mara is caught between Tobias and Ines",
    "Mara is caught between Tobias and Corin",
    "Corin is caught between Mara and Lord Voss",
  ]
}

test "a chapter in two camps has no scene, and a knot has one" {
  expect scenes_of(6).is_empty()
  expect scenes_of(11).map(scene => scene.people.sorted()) == [[0, 2, 4, 5, 6]]
}

test "it's the friend of both who has to choose" {
  expect scenes_of(3)[0].takes
    .has("Ines and Lord Voss agree on one thing at last: Corin has until morning to pick a side.")
}

test "every prompt names everyone in its scene, and nobody else" {
  names = sample.salt_ledger().story.names
  for scene in scenes_of(each(3, 10, 11)) {
    for prompt in scene.takes {
      expect names.all((id, name) => prompt.contains(name) == scene.people.has(id))
    }
  }
}
