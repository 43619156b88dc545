// A rubric is a list of qualities, each of which is marked on the same numbered levels.

pub const min_levels = 2
pub const max_levels = 6
pub const max_qualities = 10

// A form shows the message that follows each `where`.
pub type Name = Text
  where not it.is_blank() and it.char_count() <= 40, "Enter a name of up to 40 characters."

pub type Description = Text where it.char_count() <= 300, "Keep this to 300 characters."

// `descriptions` says what the work is like at each level, from level 1 up.
pub data Quality { key id: Int, name: Name, descriptions: List<Description> }

// `levels` has each level's name, from level 1 up.
pub data Rubric { levels: List<Name>, qualities: List<Quality> }
  where min_levels <= levels.size <= max_levels
    and 1 <= qualities.size <= max_qualities
    and qualities.all(quality => quality.descriptions.size == levels.size)
    and qualities.all(quality => qualities.count(other => other.id == quality.id) == 1)

pub data Heading { id: Int, name: Name }

// The part of a rubric that gives marks their meaning, which is all but its descriptions.
pub data Outline { levels: List<Name>, qualities: List<Heading> }

pub fn Rubric.outline(self) -> Outline {
  claim result.levels == @levels and result.qualities.size == @qualities.size
  claim every i in 0..@qualities.size {
    result.qualities[i].id == @qualities[i].id and result.qualities[i].name == @qualities[i].name
  }

  Outline { levels: @levels, qualities: @qualities.map(it => Heading { id: it.id, name: it.name }) }
}
