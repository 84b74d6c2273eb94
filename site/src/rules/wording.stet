// Puts the findings into sentences, for the page and for the notes that can be downloaded.
import ./camps { Verdict }
import ./chapter { Stance }
import ./linchpin { Linchpin, Reversal }
import ./naming { NameProblem, Names }
import ./reading { Stretch, Turn }
import ./story { MoveProblem, Story }
import ./web { Id, Pair, Web }

// As in "Ada, Bram and Cleo".
pub fn listed(names: Names, ids: [Id]) -> Text {
  last = ids.last() else return "nobody"
  others = ids[..ids.size - 1].map(id => names[id])
  if others.is_empty() { names[last] } else { "{others.join(", ")} and {names[last]}" }
}

pub fn couple(names: Names, pair: Pair) -> Text { listed(names, [pair.low, pair.high]) }

pub fn chapter_name(story: Story, at: Size) -> Text {
  title = story.chapters.get(at)?.title else ""
  if title.is_empty() { "Chapter {at + 1}" } else { "Chapter {at + 1}: {title}" }
}

// As in "chapter 3", or "chapters 1, 4–6".
pub fn chapters(stretches: [Stretch]) -> Text {
  spans = stretches.map(it => if it.first == it.last {
    "{it.first + 1}"
  } else {
    "{it.first + 1}–{it.last + 1}"
  })

  match stretches {
    [] => "no chapter"
    [only] if only.first == only.last => "chapter {spans[0]}"
    else => "chapters {spans.join(", ")}"
  }
}

// Says which chapters a choice that's made in chapter `at` would cover.
pub fn reach(at: Size, next_note: Size?) -> Text {
  start = "A change here holds from chapter {at + 1}"
  next = next_note else return "{start} to the end."
  "{start} until the next note, in chapter {next + 1}."
}

pub fn headline(web: Web, verdict: Verdict) -> Str {
  match verdict {
    :at_peace if web.ties.is_empty() => "No ties yet"
    :at_peace => "No feuds, so no camps"
    :divided(_) => "The cast divides into two camps"
    :tangled => "The cast won’t divide into two camps"
  }
}

pub fn camp_name(names: Names, web: Web, members: [Id]) -> Text {
  "{figurehead(names, web, members)}’s camp"
}

pub fn faction_name(names: Names, web: Web, members: [Id]) -> Text {
  "{figurehead(names, web, members)}’s faction"
}

// A camp or a faction goes by the name of its member who has the most ties.
fn figurehead(names: Names, web: Web, members: [Id]) -> Text {
  leader = members.min_by(id => (-web.count_ties(id), id))
  names[leader else panic("a group has members")]
}

// `web` is that of the chapter in which the tie turns.
pub fn turn(names: Names, web: Web, what: Turn) -> Text {
  if not web.people.has(what.pair.low) or not web.people.has(what.pair.high) {
    return "{couple(names, what.pair)} are no longer on stage together."
  }

  verb = match (what.before, what.after) {
    (_, some(:allies)) if what.wakes => "are on stage together, and are already allies"
    (_, some(:enemies)) if what.wakes => "are on stage together, and are already enemies"
    (none, some(:allies)) => "become allies"
    (none, some(:enemies)) => "become enemies"
    (some(_), some(:allies)) => "make peace and join forces"
    (some(_), some(:enemies)) => "turn on each other"
    (some(:allies), none) => "are no longer allies"
    (_, none) => "are no longer enemies"
  }

  "{couple(names, what.pair)} {verb}."
}

// A step says how the two stand, since what they were before may change with the other steps.
pub fn step(names: Names, pair: Pair, stance: Stance) -> Text {
  standing = match stance {
    :allies => "as allies"
    :enemies => "as enemies"
    :untied => "with no tie"
  }

  "{couple(names, pair)} {standing}"
}

pub fn what_if(names: Names, reversal: Reversal) -> Text {
  verb = if reversal.bond == :allies { "turned on each other" } else { "joined forces" }
  "What if {couple(names, reversal.pair)} {verb}?"
}

pub fn consequences(names: Names, reversal: Reversal) -> Text {
  var sentences = List<Text>()
  match reversal.effect {
    :untangles => sentences.push("The whole web would come untangled.")
    :tangles => sentences.push("There would be no clean way to take sides.")
    :moves(movers) => sentences.push("{listed(names, movers)} would change sides.")
    :stays_tangled => {}
  }

  if reversal.calmed > 0 {
    sentences.push(
      "{reversal.calmed.with_noun("uneasy triangle", "uneasy triangles")} would settle."
    )
  }

  if reversal.stirred > 0 {
    sentences.push("{reversal.stirred.with_noun("triangle", "triangles")} would turn uneasy.")
  }

  sentences.join(" ")
}

pub fn equals(found: Linchpin) -> Text {
  "{found.equals.with_noun("other tie", "other ties")} would do as much."
}

pub const no_linchpin = "No single reversal would rearrange this cast."

pub table name_problem(problem: NameProblem) -> Str {
  :blank   => "Give the character a name."
  :taken   => "Someone in this novel already has that name."
  :no_room => "This novel has run out of numbers for new characters."
}

pub fn move_problem(problem: MoveProblem, length: Size) -> Text {
  match problem {
    :no_such_chapter => "Type the number of a chapter, from 1 to {length}."
    :in_the_way(at) => "Their note in chapter {at + 1} is in the way. Notes keep their order."
    :reaches_back(at) => "That would change chapter {at + 1}, and a change never reaches back."
  }
}

pub fn novels(count: Size) -> Text { count.with_noun("novel", "novels") }

// `count` is none for a saved text that can't be told apart into novels.
pub fn unread_notice(count: Size?) -> Text {
  trouble = "couldn’t be read from this browser’s storage"
  match count {
    none => "The saved novels {trouble}."
    some(0) => "Part of the saved text {trouble}, though every novel in it opens."
    some(lost) => "{novels(lost)} {trouble}."
  }
}

pub const waiting_for_trial =
  "Other changes, Undo and Redo are unavailable until you keep this trial or drop it."

pub fn overruled(title: Str, is_still_there: Bool) -> Text {
  deed = if is_still_there { "changed" } else { "deleted" }
  "Another tab {deed} “{title}”, so your unsaved changes to it were dropped."
}
