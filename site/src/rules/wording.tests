import ./sketches { ties_of, web_of }
import ./web { Bond }

const names: Names =
  Map.of([(1, "Ada"), (2, "Bram"), (3, "Cleo")], entry => (entry.0, Text(entry.1)))

fn told(before: Bond?, after: Bond?) -> Text {
  turn(names, web_of(ties_of("1+3 2+3")), Turn { pair: Pair.of(1, 2), before, after })
}

test told {
  none, :allies     => "Ada and Bram become allies."
  none, :enemies    => "Ada and Bram become enemies."
  :enemies, :allies => "Ada and Bram make peace and join forces."
  :allies, :enemies => "Ada and Bram turn on each other."
  :allies, none     => "Ada and Bram are no longer allies."
  :enemies, none    => "Ada and Bram are no longer enemies."
}

fn foretold(calmed: Int, stirred: Int, effect: linchpin.Effect) -> Text {
  consequences(names, Reversal { pair: Pair.of(1, 2), bond: :allies, calmed, stirred, effect })
}

test foretold {
  0, 0, :moves([2, 3]) => "Bram and Cleo would change sides."
  0, 0, :untangles     => "The whole web would come untangled."
  0, 1, :tangles       => "There would be no clean way to take sides. 1 triangle would turn uneasy."
  1, 2, :stays_tangled => "1 uneasy triangle would settle. 2 triangles would turn uneasy."
}

test "a group goes by its best-connected member, and then by its earliest" {
  web = web_of(ties_of("1+2 2+3"))
  expect figurehead(names, web, [1, 2, 3]) == "Bram" and figurehead(names, web, [3, 1]) == "Ada"
}
