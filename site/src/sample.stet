// A hundred trees that stand in for the whole stand in its picture.
import ./stand { Year }

pub const sample_size = 100

pub type Fate = standing | felled | dead

// A tree that's gone keeps the size that it had then.
pub data SampleTree { fate: Fate, height: F64, diameter: F64 }

// Returns the sample as it is in the last of these years, in the order that its trees are lost.
pub fn sample(years: [Year], planted: Int) -> List<SampleTree> {
  require not years.is_empty() and planted > 0

  // Each tree keeps its place, which is empty while it's standing.
  var places = List<SampleTree?>.filled(sample_size, none)
  for year in years {
    // Each fate goes by its own total, so that no rounding builds up from year to year.
    for (fate, total) in [(Fate.dead, year.total_dead), (Fate.felled, year.total_felled)] {
      due = scaled(total, planted) - places.count(tree => tree?.fate == fate)
      lost = SampleTree { fate, height: year.height, diameter: year.before_cut.diameter }

      // However few trees are left, the picture keeps its last one.
      for _ in 0..due {
        places[places[..sample_size - 1].find_where(tree => tree is none) else break] = lost
      }

      // A measurement can find fewer dead trees than the model had.
      for _ in due..0 {
        last = places.find_last_where(tree => tree?.fate == fate) else panic("there are too many")
        places[last] = none
      }
    }
  }

  now = years[years.size - 1]
  living = SampleTree { fate: :standing, height: now.height, diameter: now.standing.diameter }
  places.map(tree => tree else living)
}

fn scaled(count: Int, planted: Int) -> Int { (2 * count * sample_size + planted) / (2 * planted) }
