import test_tabs { becomes_true, css, open_tab }
import ./rules/layout
import ./rules/novel { Novel }
import ./rules/web { Pair }
import ./views/helpers {
  add_characters, camps_on_board, chart, draw, open_novel, open_sample, portrait, start_novel, tie,
  turn_to,
}

with test_tabs

test "the first visit opens the sample at its tensest chapter" {
  tab = open_tab("/")
  expect tab.texts(css("#chapter-number")) == ["Chapter 4 of 12"]
  expect tab.count(css(".portrait")) == 8 and tab.count(css(".triangle")) == 6
  expect tab.count(css(".thread.allies")) == 9 and tab.count(css(".thread.enemies")) == 7
  expect tab.texts(css(`.portrait[aria-label="Mara"] .caught`)) == ["2"]
}

test "the README's example runs as shown" {
  tab = open_tab("/")
  start_novel(tab, "Thaw", 3)
  add_characters(tab, ["Ada", "Bram", "Cleo"])
  draw(tab, "Ally", "Ada", "Bram")
  for name in ["Ada", "Cleo"] { tab.click(portrait(name)) }
  expect tab.texts(css("#verdict")) == ["No feuds, so no camps"]
  turn_to(tab, 2)
  draw(tab, "Feud", "Bram", "Cleo")
  expect tab.texts(css("#verdict, .scene h3"))
    == ["The cast won’t divide into two camps", "Ada is caught between Bram and Cleo"]
  turn_to(tab, 3)
  for name in ["Ada", "Cleo"] { tab.click(portrait(name)) }
  expect tab.texts(css("#verdict, .group p"))
    == ["The cast divides into two camps", "Ada and Bram", "Cleo"]
  expect chart(tab) == [0, 1, 0]
}

test "each chapter draws its own web, and a tie runs between its two portraits" {
  tab = open_tab("/")
  for _ in 0..3 { tab.click("Previous chapter") }
  expect tab.is_disabled("Previous chapter")
  expect tab.texts(css(".portrait .name")) == ["Mara", "Tobias", "Ines", "Lord Voss", "Corin"]
  expect tab.count(css(".triangle")) == 0
  expect camps_on_board(tab) == [["Mara", "Tobias", "Ines"], ["Lord Voss", "Corin"]]
  feud = css(`.tie[aria-label="Mara and Lord Voss: enemies"] + .thread`)
  expect tab.attribute(feud, "d") == "M 34.0 14.0 L 68.0 14.0"
}

test "a triangle is shaded between its own three corners" {
  tab = open_sample(5)
  (mara, tobias, voss, corin) = ("34.0 14.0", "11.0 40.0", "68.0 14.0", "50.0 60.0")
  expect tab.count(css(".triangle")) == 2
  expect tab.count(css(".triangle[d='M {mara} L {tobias} L {corin} Z']")) == 1
  expect tab.count(css(".triangle[d='M {mara} L {voss} L {corin} Z']")) == 1
}

test "a camp shows in its own members' portraits and nowhere else, grouped or not" {
  tab = open_sample(6)
  add_characters(tab, ["Pike"])
  if each(false, true) { tab.click("Group by loyalty") }
  maras: List<Text> = ["Mara", "Tobias", "Ines", "Wren"]
  vosses: List<Text> = ["Lord Voss", "Corin", "Sable", "Abbot Hale"]
  expect camps_on_board(tab) == [maras, vosses]
  expect tab.count(css("#board path")) == tab.count(css(".verge, .core, .thread"))
  expect tab.texts(css(".legend .first, .legend .second")) == ["Mara’s camp", "Lord Voss’s camp"]
  label = tab.attribute(portrait("Corin"), "aria-describedby") else panic("Corin has a camp")
  expect tab.texts(css("#{label}")) == ["Lord Voss’s camp"]
  expect tab.attribute(portrait("Pike"), "aria-describedby") is none
  draw(tab, "Feud", "Pike", "Mara")
  expect camps_on_board(tab) == [maras, vosses + ["Pike"]]
}

test "selecting someone fades the ties and triangles that aren't theirs" {
  tab = open_tab("/")
  tab.click(portrait("Wren"))
  expect tab.count(css(".thread:not(.dimmed)")) == 3
    and tab.count(css(".triangle:not(.dimmed)")) == 1
}

test "the page fits a phone, and a sheet that's opened comes into view" {
  tab = open_tab("/")
  tab.resize(360, 700)
  expect not tab.overflows_horizontally(css("html"))
  tab.click(portrait("Mara"))
  expect becomes_true(2s, () => tab.bounding_box("Mara and Tobias: Allies").y < 700.0)
  expect not tab.overflows_horizontally(css("html"))
  tab.click("Back")
  tab.click("Cast")
  last_column = tab.bounding_box(css("thead th:last-child"))
  expect last_column.x + last_column.width <= 360.0
}

// Thirty characters gain five ties a chapter, and end with every pair tied. Those of unlike parity
// feud, so they divide cleanly until 0 and 2 fall out in the last chapter.
fn saga() -> Novel {
  var long = Novel.blank("Saga", 87), count = 0
  for high in 0..30 {
    id = long.story.introduce(0, "Person {high}")
    long.spots[id] = layout.free_spot(long.spots.values())
    for low in 0..high {
      long.story.note_tie_unless_repeated(
        count / 5,
        Pair.of(low, high),
        if (high - low) % 2 == 0 { :allies } else { :enemies },
      )
      count += 1
    }
  }

  long.story.note_tie_unless_repeated(86, Pair.of(0, 2), :enemies)
  long
}

// The saga has no tension before its last few chapters.
fn saga_chart(ending: List<Int>) -> List<Int> { List.filled(87 - ending.size, 0) + ending }

test "a long novel with a large cast is read correctly, and its scenes come a handful at a time" {
  set_time_limit(120s)
  tab = open_novel(saga(), 87)
  expect chart(tab) == saga_chart([28]) and tab.count(css(".tie")) == 435
  expect tab.texts(css(".linchpin h3")) == ["What if Person 0 and Person 2 joined forces?"]
  expect tab.count(css(".scene")) == 8
  tab.click("Show more (20 left)")
  expect tab.count(css(".scene")) == 16
  tab.click("Try it")
  expect chart(tab) == saga_chart([]) and camps_on_board(tab).map(camp => camp.size) == [15, 15]
  expect tab.has_text(css("#twists-heading"), "· 435 twists")
  expect tab.texts(css(".twist h3"))[0] == "Person 0 and Person 1 make peace and join forces."
  tab.click("Try it: Person 0 and Person 1 make peace and join forces.")
  tab.click("Keep these 2 steps")
  expect chart(tab) == saga_chart([28]) and tab.count(tie("Person 0 and Person 1: allies")) == 1
}

test "in a long novel with a large cast, a note moves among one in nearly every chapter" {
  set_time_limit(120s)
  var long = saga()
  for at in 1..84 {
    long.story.note_tie_even_if_repeated(at, Pair.of(0, 2), :allies)
  }

  tab = open_novel(long, 80)
  tab.press_in(portrait("Person 0"), "enter")
  tab.click("The story of Person 0 and Person 2")
  tab.type(css("#move-87"), "85")
  tab.press("enter")
  expect chart(tab) == saga_chart([28, 28, 28]) and tab.count(css(".note")) == 85
}

test "clicking and typing at random never breaks the page" {
  set_time_limit(120s)
  open_tab("/").run_random_steps(200)
}
