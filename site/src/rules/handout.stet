// The findings for a whole novel as plain text, to print or to bring to the group.
import ./linchpin { linchpin }
import ./line_up { line_up }
import ./naming { Names }
import ./novel { Novel }
import ./pitch { no_twist, pitch, twists_at_first }
import ./prompts
import ./reading { Reading }
import ./story { Story }
import ./twists { twists }
import ./web { Web }
import ./wording { listed }

pub fn handout(of: Novel) -> Text {
  readings = reading.read_story(of.story)
  slack = reading.slack_stretches(readings)
  stalled = reading.stalled_stretches(readings)
  var parts: List<Text> = [of.label()]
  if not slack.is_empty() {
    parts.push("The story goes slack in {wording.chapters(slack)}.")
  }

  if not stalled.is_empty() {
    parts.push("The story is stalled in {wording.chapters(stalled)}.")
  }

  firsts = (slack + stalled).map(stretch => stretch.first)
  for at, here in readings {
    var lines = chapter_lines(of.story, readings, at)
    if firsts.has(at) { lines.append(twist_lines(of.story, at, here.web)) }
    parts.push(lines.join("\n"))
  }

  "{parts.join("\n\n")}\n"
}

fn chapter_lines(story: Story, readings: [Reading], at: Size) -> List<Text> {
  (here, names) = (readings[at], story.names)
  heading = wording.chapter_name(story, at)
  var lines: List<Text> = [heading, "-".repeat(heading.char_count())]
  for turn in here.turns { lines.push(wording.turn(names, here.web, turn)) }
  lines.append(verdict_lines(names, here) + linchpin_lines(names, here))
  for scene in prompts.scenes(names, readings, at) {
    lines.push("* {scene.heading}. {scene.prompt(at, 0)}")
  }

  lines
}

fn verdict_lines(names: Names, here: Reading) -> List<Text> {
  found = line_up(names, here.web, here.verdict)
  groups = found.groups.map(group => "{group.heading}: {listed(names, group.members)}.")
  ["{wording.headline(here.web, here.verdict)}."] + groups + found.remarks
}

fn linchpin_lines(names: Names, here: Reading) -> List<Text> {
  if here.web.ties.is_empty() { return [] }
  found = linchpin(here.web) else return [wording.no_linchpin]
  line = "{wording.what_if(names, found.reversal)} {wording.consequences(names, found.reversal)}"
  if found.equals > 0 { ["{line} {wording.equals(found)}"] } else { [line] }
}

fn twist_lines(story: Story, at: Size, web: Web) -> List<Text> {
  found = twists(web)
  if found.is_empty() { return [no_twist] }
  var lines = List<Text>()
  for rank, twist in found.first_items(twists_at_first) {
    said = pitch(story, at, web, twist)
    lines.push("Twist {rank + 1} of {found.size}: {said.change} {said.effect}")
    lines.push("  {said.prompt(at, rank, 0)}")
  }

  lines
}
