// The novels that a browser holds. There's always one to have open.
import json { Json }
import ./novel { Novel }

pub type Library { pub readonly novels: Map<Int, Novel>, pub readonly next_number: Int }
  claim @novels.size >= 1
  claim every number, _ in @novels { number < @next_number }

pub Library is Json { is_saved = true }

pub fn Library.new(take first: Novel) -> Library {
  var novels = Map<Int, Novel>()
  novels[0] = first
  Library { novels, next_number: 1 }
}

// Adding a novel never replaces another.
pub fn Library.add(edit self, added: Novel) -> Int {
  claim identical(@novels.get(result), some(added)) and not (old @novels).has(result)
  claim every number, _ in old @novels { identical(@novels.get(number), (old @novels).get(number)) }

  @next_number += 1
  @novels[@next_number - 1] = added
  @next_number - 1
}

// A novel that has been deleted meanwhile stays deleted.
pub fn Library.update(edit self, number: Int, changed: Novel) {
  claim identical(@novels.get(number), if (old @novels).has(number) { some(changed) } else { none })
  claim every other: Int {
    other == number or identical(@novels.get(other), (old @novels).get(other))
  }

  if @novels.has(number) { @novels[number] = changed }
}

// A blank novel takes the place of the last one.
pub fn Library.remove(edit self, number: Int) {
  claim not @novels.has(number)
  claim every other, _ in old @novels {
    other == number or identical(@novels.get(other), (old @novels).get(other))
  }

  if not @novels.has(number) { return }
  if @novels.size == 1 { _ = @add(Novel.blank("", 1)) }
  @novels.swap_remove(number)
}
