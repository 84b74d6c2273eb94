// The lemmas behind the claims about entrances, moving a note, and inserting and removing chapters.
part of story

proof fn presence_carries_on(before: Story, after: Story, at: Size, id: Id) {
  require at < before.chapters.size and keeps_other_chapters(before, after, at)
  claim holds_until_next_note(before, after, at, id, is_on_stage(after.chapters[..at + 1], id))
}

// Over the first `count` chapters, one story is ahead by the moved note only between its two
// chapters.
proof fn course_catches_up(
  before: Story,
  after: Story,
  pair: Pair,
  from: Size,
  to: Int,
  count: Size,
) {
  require moves_one_note(before, after, pair, from, to) and count <= before.chapters.size
  require before.chapters[from].ties.has(pair)
  require every other in 0..before.chapters.size { not before.is_in_the_way(pair, from, to, other) }

  spec stance = before.chapters[from].ties[pair]
  spec was = course(before.chapters[..count], pair)
  spec now = course(after.chapters[..count], pair)
  claim if from < count <= to {
    was == now + [stance]
  } else if to < count <= from {
    now == was + [stance]
  } else {
    now == was
  }

  if count > 0 { course_catches_up(before, after, pair, from, to, count - 1) }
}

proof fn merged_chapters_add_up_alike(before: Story, after: Story, at: Size) {
  require at + 1 < before.chapters.size and at < after.chapters.size
  require keeps_the_past(before, after, at)
  require after.chapters[at].does_both(before.chapters[at], before.chapters[at + 1])
  claim add_up_alike(before.chapters[..at + 2], after.chapters[..at + 1])
}

// If two stories open in ways that add up alike, and go on alike, they go on adding up alike.
proof fn later_webs_stand(
  one: Story,
  one_opening: Size,
  other: Story,
  other_opening: Size,
  more: Size,
) {
  require one_opening + more <= one.chapters.size and other_opening <= other.chapters.size
  require add_up_alike(one.chapters[..one_opening], other.chapters[..other_opening])
  require identical(one.chapters[one_opening..], other.chapters[other_opening..])
  claim add_up_alike(one.chapters[..one_opening + more], other.chapters[..other_opening + more])

  if more > 0 {
    later_webs_stand(one, one_opening, other, other_opening, more - 1)
  }
}

proof fn webs_agree(one: Story, one_at: Size, other: Story, other_at: Size) {
  require one_at < one.chapters.size and other_at < other.chapters.size
  require add_up_alike(other.chapters[..other_at + 1], one.chapters[..one_at + 1])
  claim one.web_at(one_at) == other.web_at(other_at)
}
