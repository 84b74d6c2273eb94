// Short ways for tests to write a web.
import ./web { Bond, Pair, Ties, Web }

// In "1+2 2-3", 1 and 2 are allies, and 2 and 3 are enemies.
pub fn ties_of(sketch: Str) -> Ties {
  var ties = Map<Pair, Bond>()
  for word in sketch.words() {
    pair = Pair.of(Int(word[0] - '0'), Int(word[2] - '0'))
    ties[pair] = if word[1] == '+' { :allies } else { :enemies }
  }

  ties
}

pub fn web_of(ties: Ties) -> Web {
  Web(Set.of(ties.keys().flat_map(pair => [pair.low, pair.high])), ties)
}

// Generated ties use six characters, so that they often form triangles and loops.
pub type Person = Int where 0 <= it <= 5

pub fn generated(picks: [(Person, Person, Bond)]) -> Ties {
  var ties = Map<Pair, Bond>()
  for (one, other, bond) in picks {
    if one != other { ties[Pair.of(one, other)] = bond }
  }

  ties
}
