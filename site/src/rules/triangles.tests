import ./sketches { ties_of }

const trio = Triangle { a: 1, b: 2, c: 3 }

test "a triangle is uneasy with one or three feuds, and not with none or two" {
  expect uneasy(ties_of("1+2 2+3 1+3")).is_empty()
  expect uneasy(ties_of(each("1-2 2+3 1+3", "1+2 2-3 1+3", "1+2 2+3 1-3"))) == Set.of([trio])
  expect uneasy(ties_of(each("1+2 2-3 1-3", "1-2 2+3 1-3", "1-2 2-3 1+3"))).is_empty()
  expect uneasy(ties_of("1-2 2-3 1-3")) == Set.of([trio])
}

test "three characters aren't a triangle until all three are tied" {
  expect uneasy(ties_of(each("", "1+2 2-3", "1-2 1-3", "1+2 2+3 3+4 1-4"))).is_empty()
}

test "four mutual enemies make four triangles, whatever order they were drawn in" {
  expect uneasy(ties_of("3-4 4-1 2-1 4-2 3-1 2-3")).size == 4
}

test "the friend of two enemies is the one caught between" {
  expect trio.caught_between(ties_of("1+2 1+3 2-3")) == 1
  expect trio.caught_between(ties_of("1+2 1-3 2+3")) == 2
  expect trio.caught_between(ties_of("1-2 1+3 2+3")) == 3
  expect trio.caught_between(ties_of("1-2 1-3 2-3")) is none
}
