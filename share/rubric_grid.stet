// A rubric as its editor holds it. A form merges two devices' changes part by part, and takes a
// list with no keys for one part. So here each name and description is a part by itself, and
// there's one for every level that a rubric could have, so that adding a level adds no part.
import ./rubric { max_levels, max_qualities, min_levels, Description, Name, Quality, Rubric }

pub type LevelCount = Int where min_levels <= it <= max_levels

pub data GridLevel { key number: Int, name: Name }
pub data GridCell { key quality_id: Int, key level: Int, text: Description }

pub data GridQuality { key id: Int, name: Name, descriptions: List<GridCell> }
  where descriptions.size == max_levels

// Two devices can each add a quality, or each remove one.
pub type GridQualities = List<GridQuality>
  where 1 <= it.size <= max_qualities, "A rubric needs 1 to 10 qualities."

// What's above `level_count` is neither shown nor saved.
pub data Grid { level_count: LevelCount, levels: List<GridLevel>, qualities: GridQualities }
  where levels.size == max_levels
    and qualities.all(quality => qualities.count(other => other.id == quality.id) == 1)

pub fn Grid.new(rubric: Rubric) -> Grid {
  claim result.rubric() == rubric

  Grid {
    level_count: rubric.levels.size,
    levels: List.filled_by(max_levels, i => GridLevel {
      number: i + 1,
      name: level_name(rubric, i),
    }),
    qualities: rubric.qualities.map(it => GridQuality {
      id: it.id,
      name: it.name,
      descriptions: cells(it.id, it.descriptions),
    }),
  }
}

// A name can't be blank, even while it isn't shown.
fn level_name(rubric: Rubric, index: Int) -> Name {
  rubric.levels.get(index) else Name.of("Level {index + 1}") else panic("it fits")
}

pub fn cells(quality_id: Int, descriptions: [Description]) -> List<GridCell> {
  List.filled_by(max_levels, i => GridCell {
    quality_id,
    level: i + 1,
    text: descriptions.get(i) else "",
  })
}

pub fn Grid.rubric(self) -> Rubric {
  Rubric {
    levels: @levels[..@level_count].map(level => level.name),
    qualities: @qualities.map(it => Quality {
      id: it.id,
      name: it.name,
      descriptions: it.descriptions[..@level_count].map(cell => cell.text),
    }),
  }
}

// It's sent as just its rubric, so the server never gets what's above the top level.
pub Grid is StandIn {
  fn stand_in(self) -> Rubric { @rubric() }
  fn from_stand_in(take rubric: Rubric) -> Grid? { Grid(rubric) }
}
