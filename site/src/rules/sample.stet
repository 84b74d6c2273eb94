// The novel that a first visit opens with. Its middle goes slack on purpose.
import ./chapter { Stance }
import ./novel { Novel, Spot }
import ./story { Story }
import ./web { Id, Pair }

// The chapter that shows the most at first sight.
pub const opening_chapter = 3

table Role | label: Str   | enters: Size | x: F64 | y: F64 {
  mara     | "Mara"       | 0            | 34.0   | 14.0
  tobias   | "Tobias"     | 0            | 11.0   | 40.0
  ines     | "Ines"       | 0            | 22.0   | 78.0
  voss     | "Lord Voss"  | 0            | 68.0   | 14.0
  corin    | "Corin"      | 0            | 50.0   | 60.0
  sable    | "Sable"      | 1            | 69.0   | 56.0
  wren     | "Wren"       | 2            | 72.0   | 86.0
  hale     | "Abbot Hale" | 2            | 90.0   | 46.0
}

data Outline { title: Str, ties: List<(Role, Stance, Role)> = [], leaves: Role? = none }

const outlines = [
  Outline {
    title: "The Wreck",
    ties: [
      (:mara, :allies, :tobias), (:mara, :allies, :ines), (:tobias, :allies, :ines),
      (:voss, :allies, :corin), (:mara, :enemies, :voss),
    ],
  },
  Outline {
    title: "Salvage Rights",
    ties: [
      (:voss, :allies, :sable), (:corin, :allies, :sable), (:ines, :enemies, :voss),
      (:tobias, :enemies, :corin), (:mara, :allies, :corin),
    ],
  },
  Outline {
    title: "A Debt Called In",
    ties: [
      (:wren, :allies, :ines), (:wren, :enemies, :sable), (:hale, :allies, :voss),
      (:hale, :enemies, :wren), (:tobias, :enemies, :ines),
    ],
  },
  Outline {
    title: "The Lantern Feast",
    ties: [(:ines, :allies, :corin), (:hale, :enemies, :sable)],
  },
  Outline {
    title: "Terms",
    ties: [(:tobias, :allies, :ines), (:hale, :allies, :sable), (:ines, :untied, :corin)],
  },
  Outline { title: "Corin Chooses", ties: [(:mara, :enemies, :corin)] },
  Outline { title: "The Long Calm" },
  Outline { title: "Mending Nets" },
  Outline { title: "Winter Stores" },
  Outline { title: "The Ledger Opened", ties: [(:tobias, :allies, :voss)] },
  Outline { title: "Spring Tide", ties: [(:tobias, :enemies, :ines), (:sable, :enemies, :voss)] },
  Outline {
    title: "Landfall",
    leaves: :voss,
    ties: [(:tobias, :allies, :ines), (:mara, :allies, :corin), (:tobias, :allies, :corin)],
  },
]

// The roles are introduced in order, so each one's index in the table is its id.
fn Role.id(self) -> Id { Int(self) }

pub fn salt_ledger() -> Novel {
  var story = Story(outlines.size)
  for role in Role.all {
    _ = story.introduce(role.enters, role.label) catch _ { panic("two roles share a name") }
  }

  for at, outline in outlines {
    story.retitle(at, outline.title)
    for (one, stance, other) in outline.ties {
      story.note_tie_unless_repeated(at, Pair.of(one.id(), other.id()), stance)
    }

    if outline.leaves is some(role) { story.set_on_stage(at, role.id(), false) }
  }

  spots = Map.of(Role.all, role => (role.id(), Spot.near(role.x, role.y)))
  Novel { title: "The Salt Ledger", story, spots }
}
