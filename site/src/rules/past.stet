// "A change never affects earlier chapters", as a writer sees it. Each change to a Story claims
// `keeps_the_past`, and this shows that all that's found in an earlier chapter then stays as it
// was. Slack and stalled stretches are exceptions, since they describe a run of chapters.
import ./factions { factions }
import ./linchpin { linchpin }
import ./prompts { scenes }
import ./reading { Reading, read_chapter, read_story, uneasy_since }
import ./story { Story, keeps_the_past }
import ./triangles { Triangle }
import ./twists { twists }

// `was` and `now` are what the page draws before and after the change.
pub proof fn earlier_findings_stand(
  before: Story,
  after: Story,
  was: List<Reading>,
  now: List<Reading>,
  at: Size,
  earlier: Size,
) {
  require keeps_the_past(before, after, at) and earlier < at
  require identical(was, read_story(before)) and identical(now, read_story(after))

  // A reading has the web, the uneasy triangles, the camps and the turns.
  claim identical(now[earlier], was[earlier])
  claim identical(factions(now[earlier].web), factions(was[earlier].web))
  claim identical(linchpin(now[earlier].web), linchpin(was[earlier].web))
  claim identical(twists(now[earlier].web), twists(was[earlier].web))
  claim every id in was[earlier].web.people { after.names.get(id) == before.names.get(id) }
  claim if scenes(before.names, was, earlier) returns written {
    identical(scenes(after.names, now, earlier), written)
  }

  claim every triangle: Triangle {
    uneasy_since(now, earlier, triangle) == uneasy_since(was, earlier, triangle)
  }

  prove every chapter in 0..at { identical(now[chapter], was[chapter]) } by {
    reading_stands(before, after, at, chapter)
  }

  prove identical(now[..earlier + 1], was[..earlier + 1])
  prove identical(now[..earlier], was[..earlier])
  prove every id in was[earlier].web.people { after.names.get(id) == before.names.get(id) }

  prove every id in was[earlier].web.people { after.names.has(id) }

  prompts.scenes_stand(before.names, after.names, was, now, earlier)
}

proof fn reading_stands(before: Story, after: Story, at: Size, earlier: Size) {
  require keeps_the_past(before, after, at) and earlier < at
  claim identical(read_chapter(after, earlier), read_chapter(before, earlier))

  prove identical(after.chapters[..earlier], before.chapters[..earlier])
  prove identical(after.chapters[..earlier + 1], before.chapters[..earlier + 1])
}
