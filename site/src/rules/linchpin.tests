import ./camps { verdict }
import ./sketches { EveryPair, Person, crowded, generated, ties_of, web_of }
import ./triangles { uneasy }

fn found(sketch: Str) -> Linchpin {
  linchpin(web_of(ties_of(sketch))) else panic("there's no linchpin")
}

test "there's no linchpin without a tie, or if no one reversal would change anything" {
  expect linchpin(web_of(ties_of(""))) is none
  expect linchpin(web_of(ties_of("1+2 2+3 3+4 1-4 5+6 6+7 7+8 5-8"))) is none
}

test "the one tie that spoils the camps is the linchpin" {
  expect found("1+2 1+3 2+3 1-4 2-4 3+4") == Linchpin {
    reversal: Reversal {
      pair: Pair.of(3, 4),
      bond: :allies,
      calmed: 2,
      stirred: 0,
      effect: :untangles,
    },
    equals: 0,
  }
}

test "untangling the cast beats turning over more triangles" {
  best = found("1+2 1+3 1+4 2+3 2+4 3+4 4+5 5+6 6+7 1-7").reversal
  expect best.effect == :untangles and best.pair == Pair.of(1, 7)
}

test "the only link between two groups carries the smaller one across" {
  expect found("1+2 2+3 3-4 4+5 5+6 6+7 3+8 8+9").reversal.effect == :moves([4, 5, 6, 7])
  expect found("1+2 2-3 3+4 3+5 3+6").reversal.effect == :moves([1, 2])
}

test "among equals the best-connected pair is named, then the earliest, and the rest are counted" {
  expect found("2+3 1+3 1+2 3-4").reversal.pair == Pair.of(1, 3)
  best = found("2+3 1+3 1+2")
  expect best.reversal.pair == Pair.of(1, 2) and best.reversal.effect == :tangles
  expect best.equals == 2
}

test "what's said of each reversal is what happens when it's made" (
  picks: List<(Person, Person, Bond)>,
) {
  web = web_of(generated(picks))
  for pair, _ in web.ties {
    told = reversal(web, seating(web.ties), pair)
    after = reversed(web.ties, pair)
    expect told.calmed == uneasy(web.ties).difference(uneasy(after)).size
    expect told.stirred == uneasy(after).difference(uneasy(web.ties)).size
    expect (told.effect is :tangles | :stays_tangled) == (verdict(after) == :tangled)
    expect (told.effect is :untangles | :stays_tangled) == (verdict(web.ties) == :tangled)
    expect match linchpin(web) {
      some(best) => told.weight() <= best.reversal.weight()
      none => not told.does_anything()
    }
  }
}

// A slow model, written from the README. It tries every line and looks at every three people, and
// uses none of the rules' code.
fn has_person(bits: Int, id: Id) -> Bool { (bits >> id) & 1 == 1 }

fn clean_lines(ties: Ties) -> List<Int> {
  List.filled_by(64, line => line).filter(line => ties.all((pair, bond) => {
    (has_person(line, pair.low) == has_person(line, pair.high)) == (bond == :allies)
  }))
}

fn uneasy_trios(ties: Ties) -> List<Int> {
  List.filled_by(64, trio => trio).filter(trio => {
    sides = ties.filter((pair, _) => has_person(trio, pair.low) and has_person(trio, pair.high))
    headcount(trio) == 3 and sides.size == 3 and sides.count((_, bond) => bond == :enemies) % 2 == 1
  })
}

fn headcount(bits: Int) -> Int { [0, 1, 2, 3, 4, 5].count(id => has_person(bits, id)) }

// Whether it untangles, how many people it touches, and how far the tension moves.
fn modeled_rank(ties: Ties, pair: Pair) -> (Bool, Int, Int)? {
  var after = copy ties
  after[pair] = if ties[pair] == :allies { :enemies } else { :allies }
  (lines, new_lines) = (clean_lines(ties), clean_lines(after))
  (trios, new_trios) = (uneasy_trios(ties), uneasy_trios(after))
  var touched = 0
  for trio in trios + new_trios {
    if trios.has(trio) != new_trios.has(trio) { touched |= trio }
  }

  if lines.is_empty() and new_lines.is_empty() and touched == 0 { return none }
  movers = lines.flat_map(line => new_lines.map(it => headcount(line ^ it))).min() else 0
  is_untangled = lines.is_empty() and not new_lines.is_empty()
  (is_untangled, headcount(touched) + movers, (trios.size - new_trios.size).abs())
}

test "the linchpin is the one that a slow model picks" (bonds: EveryPair) {
  ties = crowded(bonds)
  ranks = Map.of(ties.keys(), pair => (pair, modeled_rank(ties, pair)))
  told = linchpin(web_of(ties))
  top = ranks.values().filter_map(rank => rank).max() else {
    expect told is none
    return
  }

  level = ties.keys().filter(pair => ranks[pair] == top)
  ends = ties.keys().flat_map(pair => [pair.low, pair.high])
  best_connected = level.max_by(pair => ends.count(id => id == pair.low or id == pair.high))
  expect told?.reversal.pair == best_connected and told?.equals == level.size - 1
}
