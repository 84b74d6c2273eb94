import ./sketches { novel_of }

test "a name can't be blank or someone else's" {
  var story = novel_of(1, 2, "").story
  expect story.introduce(0, " \u{a0}") fails NameProblem.blank
  expect story.introduce(0, " ADA ") fails NameProblem.taken
  expect story.rename(1, "ada") fails NameProblem.taken
  story.rename(0, " ADA ")
  expect story.names.values() == ["ADA", "Bram"]
}

test "a stray space doesn't make a new name, and nor is an invisible character a name" {
  var story = novel_of(1, 2, "").story
  _ = story.introduce(0, "Lord Voss")
  expect story.introduce(0, "Lord  Voss") fails NameProblem.taken
  expect story.introduce(0, "\u{200b}") fails NameProblem.blank
}

// What a name can be typed or pasted from, and how each piece shows on a page.
table Piece | typed: Str | shown: Str {
  letter    | "a"        | "a"
  capital   | "A"        | "a"
  other     | "b"        | "b"
  space     | " "        | " "
  hard      | "\u{a0}"   | " "
  tab       | "\t"       | " "
  no_width  | "\u{200b}" | ""
  hyphen    | "\u{ad}"   | ""
}

fn spelling(pieces: [Piece]) -> Text { pieces.map(it => it.typed).join("") }

fn sight(pieces: [Piece]) -> Text { pieces.map(it => it.shown).join("").words().list().join(" ") }

test "a name is refused just when it would look blank, or like someone else's" (
  names: List<[Piece; 4]>,
) {
  var story = novel_of(1, 2, "").story, taken = Set<Text>()
  for pieces in names {
    var renamed = copy story
    if sight(pieces).is_empty() or taken.has(sight(pieces)) {
      expect story.introduce(0, spelling(pieces)) fails _
      expect renamed.rename(0, spelling(pieces)) fails _
    } else {
      expect story.introduce(0, spelling(pieces)) succeeds
      expect renamed.rename(0, spelling(pieces)) succeeds
      taken.add(sight(pieces))
    }
  }
}
