// The novels that a browser holds. There's always one to have open.
import json { Json }
import ./novel { Novel }

pub type Library { pub readonly novels: Map<Int, Novel>, pub readonly next_number: Int }
  claim @novels.size >= 1
  claim every number, _ in @novels { number < @next_number }

pub Library is Json { is_saved = true }

pub fn Library.new(take first: Novel) -> Library {
  var novels = Map<Int, Novel>()
  novels[0] = first
  Library { novels, next_number: 1 }
}

// A novel from a damaged shelf, with the number that it had there if that could be read.
pub data Numbered { number: Size?, novel: Novel }

// Bookmarks and other tabs go by number, so a novel keeps its own unless another has it too. New
// numbers start no lower than `least_new`.
pub fn Library.restore(found: [Numbered], least_new: Size) -> Library {
  require not found.is_empty()
  claim identical(result.novels.values(), found.map(it => it.novel))

  var novels = Map<Int, Novel>(), next_number: Int = least_new
  for at, one in found {
    invariant every done in found[..at] {
      if done.number is some(number) { number < next_number }
    }

    if one.number is some(number) { next_number = max(next_number, number + 1) }
  }

  for at, one in found {
    invariant every other in found {
      if other.number is some(number) { number < next_number }
    }

    invariant every number, _ in novels { number < next_number }
    invariant every later in at..found.size {
      if own_number(found, later) is some(number) { not novels.has(number) }
    }

    if own_number(found, at) is some(number) {
      novels[number] = one.novel
    } else {
      novels[next_number] = one.novel
      next_number += 1
    }
  }

  Library { novels, next_number }
}

fn own_number(found: [Numbered], at: Size) -> Size? {
  require at < found.size
  claim result is none
    or every other in 0..found.size { (found[other].number == result) == (other == at) }

  number = found[at].number
  is_shared =
    found[..at].any(it => it.number == number) or found[at + 1..].any(it => it.number == number)
  if is_shared { none } else { number }
}

// Adding a novel never replaces another.
pub fn Library.add(edit self, added: Novel) -> Int {
  claim identical(@novels.get(result), some(added)) and not (old @novels).has(result)
  claim every number, _ in old @novels { identical(@novels.get(number), (old @novels).get(number)) }

  @next_number += 1
  @novels[@next_number - 1] = added
  @next_number - 1
}

// A novel that has been deleted meanwhile stays deleted.
pub fn Library.update(edit self, number: Int, changed: Novel) {
  claim identical(@novels.get(number), if (old @novels).has(number) { some(changed) } else { none })
  claim every other: Int {
    other == number or identical(@novels.get(other), (old @novels).get(other))
  }

  if @novels.has(number) { @novels[number] = changed }
}

// A blank novel takes the place of the last one.
pub fn Library.remove(edit self, number: Int) {
  claim not @novels.has(number)
  claim every other, _ in old @novels {
    other == number or identical(@novels.get(other), (old @novels).get(other))
  }

  if not @novels.has(number) { return }
  if @novels.size == 1 { _ = @add(Novel.blank("", 1)) }
  @novels.swap_remove(number)
}

// The next novel's number will be this much higher.
pub fn Library.skip_numbers(edit self, count: Size) {
  claim identical(@novels, old @novels) and @next_number == old @next_number + count

  @next_number += count
}

fn Library.differs_at(self, other: Library, number: Int) -> Bool {
  @novels.get(number) != other.novels.get(number)
}

// This shelf was `base` before some changes that haven't been saved, and meanwhile other tabs have
// made `theirs` of it. These are the novels that both have changed, in different ways.
pub fn Library.overruled(self, base: Library, theirs: Library) -> List<Int> {
  claim every number: Int {
    (mine, was, now) = (@novels.get(number), base.novels.get(number), theirs.novels.get(number))
    result.has(number) == (mine != was and now != was and mine != now)
  }

  Set.of(base.novels.keys() + @novels.keys())
    .keys()
    .filter(it => @differs_at(base, it) and theirs.differs_at(base, it) and @differs_at(theirs, it))
}

// Makes those changes to `theirs`, in each novel that the other tabs have left alone.
pub fn Library.merged_into(self, base: Library, theirs: Library) -> Library {
  // Nothing that another tab did is lost. Nor is a change of this one's, unless it's overruled.
  // The numbers from `fresh` on are left out, since a blank novel may have to stand in there.
  spec fresh = max(@next_number, max(base.next_number, theirs.next_number))
  claim every number: Int {
    (mine, was, now) = (@novels.get(number), base.novels.get(number), theirs.novels.get(number))
    number >= fresh or identical(result.novels.get(number), if now == was { mine } else { now })
  }

  claim result.novels.size == 1 or every number, _ in result.novels { number < fresh }

  var merged = copy theirs.novels
  for number, mine in @novels {
    invariant every other: Int {
      is_taken = @novels.has(other) and not _rest.has(other) and not theirs.differs_at(base, other)
      identical(
        merged.get(other),
        if is_taken { @novels.get(other) } else { theirs.novels.get(other) },
      )
    }

    if not theirs.differs_at(base, number) { merged[number] = mine }
  }

  merged.retain((number, _) => @novels.has(number) or theirs.differs_at(base, number))
  var next_number = max(@next_number, max(base.next_number, theirs.next_number))
  if merged.is_empty() {
    merged[next_number] = Novel.blank("", 1)
    next_number += 1
  }

  Library { novels: merged, next_number }
}
