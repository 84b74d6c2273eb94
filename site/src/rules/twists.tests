import ./sample
import ./sketches { EveryPair, crowded, ties_of, web_of }

// As in "1+3 0>3 [1, 3]": the change, the tension before and after, and who is caught between.
fn told(web: Web) -> List<Text> {
  twists(web).map(it => {
    sign = if it.bond == :allies { "+" } else { "-" }
    caught = it.caught(web).map(id => "{id}").join(", ")
    "{it.pair.low}{sign}{it.pair.high} {it.before}>{it.after} [{caught}]"
  })
}

test "the sample's chapter 7 has 26 twists, and the best five are as worked out by hand" {
  found = told(sample.salt_ledger().story.web_at(6))
  expect found.size == 26
  expect found[..5]
    == ["1+3 0>3 [1, 3]", "2+4 0>3 [2, 4]", "3+6 0>3 [3, 6]", "0+3 0>2 [0, 3]", "3-4 0>2 [5]"]
}

test "among equals the earlier pair goes first, and an alliance before a feud" {
  expect told(web_of(ties_of("0+1 1+2 2+3 0-3")))
    == ["0+2 0>1 [2]", "0-2 0>1 [1]", "1+3 0>1 [1]", "1-3 0>1 [2]"]
}

test "nobody is caught in a three-way feud" {
  expect told(web_of(ties_of("0-1 0-2"))) == ["1-2 0>1 []"]
}

test "there's no twist if no change would raise the tension" {
  expect twists(web_of(ties_of(each("", "0+1", "0+1 2-3", "0+1 0+2 1-2")))).is_empty()
}

// A slow model, written from the README. It makes every change and looks at every three people, and
// uses none of the rules' code. Each uneasy trio comes with whoever has no feud in it.
fn uneasy_trios(ties: Ties) -> Map<List<Id>, List<Id>> {
  var found = Map<List<Id>, List<Id>>()
  for c in 0..6 {
    for b in 0..c {
      for a in 0..b {
        trio: List<Id> = [a, b, c]
        sides = ties.filter((pair, _) => trio.has(pair.low) and trio.has(pair.high))
        feuding =
          sides.filter((_, bond) => bond == :enemies).keys().flat_map(it => [it.low, it.high])
        if sides.size == 3 and feuding.size is 2 | 6 {
          found[trio] = trio.filter(id => not feuding.has(id))
        }
      }
    }
  }

  found
}

fn modeled(ties: Ties) -> List<Text> {
  before = uneasy_trios(ties)
  ends = ties.keys().flat_map(pair => [pair.low, pair.high])
  var ranked = List<(Int, Int, Text)>()
  for low in 0..6 {
    for high in low + 1..6 {
      for sign in ["+", "-", " "] {
        var changed = ties.filter((pair, _) => pair != Pair { low, high })
        if sign != " " {
          changed[Pair { low, high }] = if sign == "+" { :allies } else { :enemies }
        }

        after = uneasy_trios(changed)
        if after.size <= before.size { continue }
        torn = after.filter((trio, _) => not before.has(trio)).values().flatten()
        caught = Set.of(torn).keys().sorted().map(id => "{id}").join(", ")
        line = "{low}{sign}{high} {before.size}>{after.size} [{caught}]"
        ranked.push((after.size, ends.count(id => id == low or id == high), line))
      }
    }
  }

  // The sort is stable, and the changes were made in the order that settles what's left.
  ranked.sorted_by(it => (-it.0, -it.1)).map(it => it.2)
}

test "the twists are those that a slow model finds, in its order" (bonds: EveryPair) {
  ties = crowded(bonds)
  expect told(Web(Set.of([5, 2, 0, 4, 1, 3]), ties)) == modeled(ties)
}
