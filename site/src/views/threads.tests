import random
import test_tabs { BoundingBox, BrowserTab, css, open_tab, role }
import ../rules/chapter { Stance }
import ../rules/layout
import ../rules/novel { Novel, Spot }
import ../rules/sample
import ../rules/sketches { novel_of }
import ../rules/web { Pair }
import ./helpers { add_characters, draw, in_window, on_stage, open_novel, start_novel, turn_to }

with test_tabs

const cast: List<Str> = [
  "Ada", "Bram", "Cleo", "Dov", "Eve", "Finn", "Greta", "Hugo", "Ida", "Jonas", "Kit", "Lord Voss",
  "Mara", "Nell", "Abbot Hale",
]

// In pixels, from the window's top left corner.
data Pixel { x: F64, y: F64 }

fn Pixel.distance_to(self, other: Pixel) -> F64 { (@x - other.x).hypot(@y - other.y) }

fn Pixel.is_in(self, box: BoundingBox) -> Bool {
  box.overlaps(BoundingBox { x: @x - 2.0, y: @y - 2.0, width: 4.0, height: 4.0 })
}

fn middle(box: BoundingBox) -> Pixel {
  Pixel { x: box.x + box.width / 2.0, y: box.y + box.height / 2.0 }
}

// The points that a path's `d` names.
fn points_of(tab: BrowserTab, path: Str, board: BoundingBox) -> List<Pixel> {
  drawn = tab.attribute(css(path), "d") else panic("a path has a shape")
  numbers = drawn.words().list().filter_map(word => word.to_float())
  List.filled_by(numbers.size / 2, at => Pixel {
    x: board.x + numbers[2 * at] * board.width / 100.0,
    y: board.y + numbers[2 * at + 1] * board.height / 100.0,
  })
}

// A point that's some way along a Bézier curve of any degree, which includes a straight line.
fn along(points: [Pixel], share: F64) -> Pixel {
  if points.size == 1 { return points[0] }
  (from, to) = (along(points[..points.size - 1], share), along(points[1..], share))
  Pixel { x: from.x + (to.x - from.x) * share, y: from.y + (to.y - from.y) * share }
}

// Points all along such a curve, from end to end.
fn traced(points: [Pixel]) -> List<Pixel> {
  List.filled_by(61, step => along(points, F64(step) / 60.0))
}

// Each tie has to stay on the board and well clear of other people's portraits, and open its own
// sheet when it's clicked where it shows best.
fn expect_clear_ties(tab: BrowserTab, ties: [(Str, Str)]) {
  board = tab.bounding_box(css("#board"))
  (names, faces) = (on_stage(tab), tab.bounding_boxes(css(".portrait")))
  covers = faces + tab.bounding_boxes(css(".portrait .name, .portrait .caught"))
  lines = ties.map(((one, other)) => {
    traced(points_of(tab, ".tie[aria-label^='{one} and {other}:'] + .thread", board))
  })

  for at, (one, other) in ties {
    for index, name in names {
      if name == one or name == other { continue }
      reach = faces[index].width / 2.0 + 6.0
      grazes = lines[at].any(point => point.distance_to(middle(faces[index])) < reach)
      expect (one, other, if grazes { name[..] } else { "nobody" }) == (one, other, "nobody")
    }

    expect lines[at].all(point => point.is_in(board))
    showing = lines[at].filter(point => not covers.any(box => point.is_in(box)))
    expect (one, other, showing.size >= 5) == (one, other, true)
    others = lines[..at] + lines[at + 1..]
    best = showing.max_by(point => room_round(point, others)) else panic("some of it shows")
    click_at(tab, best.x - board.x, best.y - board.y)
    expect tab.texts(css("#sheet h2")) == ["{one} and {other}"]
  }
}

fn click_at(tab: BrowserTab, x: F64, y: F64) {
  tab.point_at(css("#board"), x, y)
  tab.pointer_down()
  tab.pointer_up()
}

// The square of the distance to the nearest of these lines, in whole pixels.
fn room_round(point: Pixel, lines: [List<Pixel>]) -> Int {
  var least = 400.0
  for line in lines {
    for at in 1..line.size {
      (from, to) = (line[at - 1], line[at])
      (x, y, dx, dy) = (point.x - from.x, point.y - from.y, to.x - from.x, to.y - from.y)
      share = ((x * dx + y * dy) / (dx * dx + dy * dy)).clamp(0.0, 1.0)
      least = min(least, (x - share * dx) * (x - share * dx) + (y - share * dy) * (y - share * dy))
    }
  }

  least.to_int_clamped(0, 400)
}

test "the eleventh character hides no tie or triangle, and seems to have no ties but his own" {
  set_time_limit(2m)
  tab = in_window(open_tab("/"), 1360, 860)
  start_novel(tab, "Brine", 3)
  add_characters(tab, cast[..11])
  draw(tab, "Feud", "Ada", "Dov")
  allies: List<(Str, Str)> = [("Bram", "Ida"), ("Ada", "Kit"), ("Dov", "Kit")]
  for (one, other) in allies { draw(tab, "Ally", one, other) }
  tab.click("Move")
  expect_clear_ties(tab, allies + [("Ada", "Dov")])

  [a, b, c] = points_of(tab, ".triangle", tab.bounding_box(css("#board"))) else panic("it's bent")
  expect ((b.x - a.x) * (c.y - a.y) - (b.y - a.y) * (c.x - a.x)).abs() / 2.0 > 5000.0
}

test "three in a row have a triangle that follows its bent tie, and a click near a tie counts" {
  var row = novel_of(1, 3, "0+1 1+2 0-2")
  for id in 0..3 {
    row.spots[id] = Spot { x: 20.0 + [0.0, 20.0, 60.0][id], y: 50.0 }
  }

  tab = in_window(open_novel(row, 1), 1360, 860)
  board = tab.bounding_box(css("#board"))
  [ada, first, second, cleo] = points_of(tab, ".thread.enemies", board) else panic("it's straight")
  bram = points_of(tab, ".tie[aria-label^='Ada and Bram'] + .thread", board)[1]
  expect points_of(tab, ".triangle", board) == [ada, bram, cleo, second, first, ada]
  click_at(tab, board.width * 0.6, board.height * 0.5 + 6.0)
  expect tab.texts(css("#sheet h2")) == ["Bram and Cleo"]
}

// Lines the top and bottom of the board, so that chapter 1 has fifteen on stage and chapter 2
// sixteen.
fn with_extras(take novel: Novel) -> Novel {
  wanted = 16 - novel.spots.size
  for extra in 0..wanted {
    id = novel.story.introduce(if extra < wanted - 1 { 0 } else { 1 }, "Extra {extra}")
    novel.spots[id] = Spot { x: 8.0 + 14.0 * F64(extra / 2), y: [9.0, 88.0][extra % 2] }
  }

  novel
}

test "with sixteen on stage a tie is straight, and a click near it still counts" {
  var row = novel_of(2, 3, "0-2")
  for id in 0..3 { row.spots[id] = Spot { x: 20.0 + 30.0 * F64(id), y: 50.0 } }
  tab = in_window(open_novel(with_extras(row), 1), 1360, 860)
  board = tab.bounding_box(css("#board"))
  expect points_of(tab, ".thread.enemies", board).size == 4
  expect_clear_ties(tab, [("Ada", "Cleo")])
  tab.click("Back")
  turn_to(tab, 2)
  expect tab.attribute(css(".thread.enemies"), "d") == "M 20.0 50.0 L 80.0 50.0"
  click_at(tab, board.width * 0.28, board.height * 0.5 + 6.0)
  expect tab.texts(css("#sheet h2")) == ["Ada and Cleo"]
}

// The button that the pointer has reached, by the name that a screen reader gives it.
fn named_under_pointer(tab: BrowserTab) -> Text? {
  reached = css("#board :is(button, [role=button]):hover")
  if tab.count(reached) == 0 { none } else { tab.name_of(reached) }
}

// Ada and Cleo feud, with fifteen on stage in chapter 1 and sixteen in chapter 2.
fn open_growing_cast(chapter: Int) -> BrowserTab {
  tab = in_window(open_tab("/"), 1360, 860)
  start_novel(tab, "Brine", 2)
  add_characters(tab, "Ada Bram Cleo D E F G H I J K L M N O".words().list())
  draw(tab, "Feud", "Ada", "Cleo")
  turn_to(tab, 2)
  add_characters(tab, ["P"])
  tab.click("Move")
  turn_to(tab, chapter)
  tab
}

// Points at a place that's some way along the only tie, or some pixels to the right of there.
fn point_along(tab: BrowserTab, share: F64, right: F64 = 0.0) {
  board = tab.bounding_box(css("#board"))
  place = along(points_of(tab, ".thread", board), share)
  tab.point_at(css("#board"), place.x - board.x + right, place.y - board.y)
}

// Clicks where the pointer is, and gives the heading of the sheet that's then open.
fn sheet_on_click(tab: BrowserTab) -> Text? {
  tab.pointer_down()
  tab.pointer_up()
  tab.texts(css("#sheet h2")).first()
}

test "with fifteen on stage or sixteen, a feud is named under the pointer, and offered once" {
  set_time_limit(2m)
  tab = open_growing_cast(each(1, 2))
  expect tab.count(role(:button, "Ada and Cleo: enemies")) == 1
  expect tab.count(css("[aria-label='Ada and Cleo: enemies']")) == 1
  point_along(tab, 0.5)
  expect named_under_pointer(tab) == "Ada and Cleo: enemies"
  expect sheet_on_click(tab) == "Ada and Cleo"
}

test "with sixteen on stage, a feud is named in the gaps between its dashes too" {
  set_time_limit(2m)
  tab = open_growing_cast(2)
  for step in 0..20 {
    point_along(tab, 0.45 + 0.005 * F64(step))
    expect (step, named_under_pointer(tab)) == (step, "Ada and Cleo: enemies")
  }
}

test "with sixteen on stage, a feud that turns into an alliance is named as one" {
  set_time_limit(2m)
  tab = open_growing_cast(2)
  draw(tab, "Ally", "Ada", "Cleo")
  tab.click("Move")
  point_along(tab, 0.5)
  expect named_under_pointer(tab) == "Ada and Cleo: allies"
  expect sheet_on_click(tab) == "Ada and Cleo"
}

test "with sixteen on stage, a click just to the right of a feud opens its sheet" {
  set_time_limit(2m)
  tab = open_growing_cast(2)
  point_along(tab, 0.5, right: 6.0)
  expect sheet_on_click(tab) == "Ada and Cleo"
}

// The page once put the eleventh character dead center, and he stays there in a novel from then.
type Seating = one_by_one | round_the_sample | with_one_dead_center | by_loyalty

// Every pair is tied, and those of unlike parity feud.
fn fully_tied(size: Size, seating: Seating) -> Novel {
  var made = Novel.blank("Crowd", 1)
  for high, name in cast[..size] {
    id = made.story.introduce(0, name)
    made.spots[id] = match seating {
      :round_the_sample if id < 8 => sample.salt_ledger().spots[id]
      :with_one_dead_center if id == 10 => Spot { x: 50.0, y: 48.5 }
      else => layout.free_spot(made.spots.values())
    }

    for low in 0..high {
      made.story.note_tie_unless_repeated(
        0,
        Pair.of(low, high),
        if (high - low) % 2 == 0 { :allies } else { :enemies },
      )
    }
  }

  made
}

// Fourteen is the most that have large portraits.
test "every tie among up to fifteen can be seen and clicked, wherever the page has put them" {
  set_time_limit(5m)
  (size, seating) = each(
    (14, Seating.one_by_one),
    (15, Seating.one_by_one),
    (15, Seating.round_the_sample),
    (11, Seating.with_one_dead_center),
    (14, Seating.by_loyalty),
  )

  tab = in_window(open_novel(fully_tied(size, seating), 1), 1360, 860)
  if seating == :by_loyalty { tab.click("Group by loyalty") }
  var ties = List<(Str, Str)>()
  for high in 0..size {
    for low in 0..high { ties.push((cast[low], cast[high])) }
  }

  expect_clear_ties(tab, ties)
}

// Each person is tied to about three of those before them.
fn drawn_cast(size: Size, edit dice: random.Rng) -> Novel {
  var made = Novel.blank("Crowd", 1)
  for high in 0..size {
    id = made.story.introduce(0, "P{high}")
    made.spots[id] = layout.free_spot(made.spots.values())
    for _ in 0..min(high, 3) {
      stance = [Stance.allies, Stance.enemies][dice.below(2)]
      made.story.note_tie_even_if_repeated(0, Pair.of(dice.below(high), high), stance)
    }
  }

  made
}

test "in a cast of any size, a pointer on a tie reaches the name of the one that a click opens" {
  set_time_limit(3m)
  (size, is_grouped) = each((5, false), (15, false), (16, false), (17, true), (30, false))
  var dice = random.new(size)
  novel = drawn_cast(size, edit dice)
  tab = in_window(open_novel(novel, 1), 1360, 860)
  if is_grouped { tab.click("Group by loyalty") }
  names =
    novel.story.web_at(0).ties.map((pair, bond) => { "P{pair.low} and P{pair.high}: {bond.name}" })

  expect tab.count(css("#board [role=button]")) == names.size
  for name in names { expect (name, tab.count(role(:button, name))) == (name, 1) }

  board = tab.bounding_box(css("#board"))
  covers = tab.bounding_boxes(css(".portrait, .portrait .name, .portrait .caught"))
  lines = List.filled_by(names.size, at => {
    traced(points_of(tab, ":nth-child({at + 1} of .thread)", board))
  })

  showing = lines.flat_map(line => line.filter(point => not covers.any(box => point.is_in(box))))
  expect showing.size >= 20
  for place in dice.sample(showing, 20) {
    tab.point_at(css("#board"), place.x - board.x, place.y - board.y)
    named = named_under_pointer(tab) else "nothing"
    expect names.has(named)

    // A verge reaches 8 pixels to each side, and the pointer may be put on a whole pixel.
    expect names.find(named) is some(at) and room_round(place, [lines[at]]) <= 9 * 9
    expect sheet_on_click(tab) == named.cut(':').0
    tab.click("Back")
  }
}

test "beside a crossing, the name and the click go to one tie, and portraits lie over both" {
  var cross = novel_of(2, 4, "0-1 2+3")
  for id, (x, y) in [(20.0, 50.0), (80.0, 50.0), (50.0, 28.0), (50.0, 70.0)] {
    cross.spots[id] = Spot { x, y }
  }

  // Up to fifteen that's the tie right under the pointer, and with more it's the one on top.
  (chapter, couple, bond) = each((1, "Ada and Bram", "enemies"), (2, "Cleo and Dov", "allies"))
  tab = in_window(open_novel(with_extras(cross), chapter), 1360, 860)
  board = tab.bounding_box(css("#board"))
  tab.point_at(css("#board"), board.width * 0.5 + 5.0, board.height * 0.5)
  expect named_under_pointer(tab) == "{couple}: {bond}"
  expect sheet_on_click(tab) == couple
  tab.point_at(css("#board"), board.width * 0.2 + 5.0, board.height * 0.5)
  expect named_under_pointer(tab) == "Ada"
}
