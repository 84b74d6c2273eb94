// A novel is what gets saved: a story, with its title and the way that its web is laid out.
import json { Json }
import unicode
import ./story { Story }
import ./web { Id }

// Spots on the board are in percent of its width and height, so they suit any screen.
pub type Percent = F64 where 0.0 <= it <= 100.0
pub data Spot { x: Percent, y: Percent }
pub Spot is Json

pub type Spots = Map<Id, Spot>

// The nearest spot that leaves room for a portrait and the name under it.
pub fn Spot.near(x: F64, y: F64) -> Spot { Spot { x: x.clamp(8.0, 92.0), y: y.clamp(9.0, 88.0) } }

pub fn Spot.distance_to(self, other: Spot) -> F64 { (@x - other.x).hypot(@y - other.y) }

pub data Novel { title: Text, story: Story, spots: Spots = Map() }
pub Novel is Json

pub fn Novel.blank(title: Str, length: Size) -> Novel {
  require length >= 1

  Novel { title: unicode.trim(title), story: Story(length) }
}

pub fn Novel.label(self) -> Text {
  if @title.is_blank() { "Untitled novel" } else { @title }
}
