import ./camps { verdict }
import ./sketches { Person, generated, ties_of, web_of }
import ./triangles { uneasy }

fn found(sketch: Str) -> Linchpin {
  linchpin(web_of(ties_of(sketch))) else panic("there's no linchpin")
}

test "there's no linchpin without a tie, or if no one reversal would change anything" {
  expect linchpin(web_of(ties_of(""))) is none
  expect linchpin(web_of(ties_of("1+2 2+3 3+4 1-4 5+6 6+7 7+8 5-8"))) is none
}

test "the one tie that spoils the camps is the linchpin" {
  expect found("1+2 1+3 2+3 1-4 2-4 3+4") == Linchpin {
    reversal: Reversal {
      pair: Pair.of(3, 4),
      bond: :allies,
      calmed: 2,
      stirred: 0,
      effect: :untangles,
    },
    equals: 0,
  }
}

test "untangling the cast beats turning over more triangles" {
  best = found("1+2 1+3 1+4 2+3 2+4 3+4 4+5 5+6 6+7 1-7").reversal
  expect best.effect == :untangles and best.pair == Pair.of(1, 7)
}

test "the only link between two groups carries the smaller one across" {
  expect found("1+2 2+3 3-4 4+5 5+6 6+7 3+8 8+9").reversal.effect == :moves([4, 5, 6, 7])
  expect found("1+2 2-3 3+4 3+5 3+6").reversal.effect == :moves([1, 2])
}

test "among equals the best-connected pair is named, then the earliest, and the rest are counted" {
  expect found("2+3 1+3 1+2 3-4").reversal.pair == Pair.of(1, 3)
  best = found("2+3 1+3 1+2")
  expect best.reversal.pair == Pair.of(1, 2) and best.reversal.effect == :tangles
  expect best.equals == 2
}

test "what's said of each reversal is what happens when it's made" (
  picks: List<(Person, Person, Bond)>,
) {
  web = web_of(generated(picks))
  for pair, _ in web.ties {
    told = reversal(web, seating(web.ties), pair)
    after = reversed(web.ties, pair)
    expect told.calmed == uneasy(web.ties).difference(uneasy(after)).size
    expect told.stirred == uneasy(after).difference(uneasy(web.ties)).size
    expect (told.effect is :tangles | :stays_tangled) == (verdict(after) == :tangled)
    expect (told.effect is :untangles | :stays_tangled) == (verdict(web.ties) == :tangled)
    expect match linchpin(web) {
      some(best) => told.weight() <= best.reversal.weight()
      none => not told.does_anything()
    }
  }
}
