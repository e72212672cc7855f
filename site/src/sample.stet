// A hundred trees that stand in for the whole stand in its picture.
import ./stand { Year }

pub const sample_size = 100

pub type Fate = standing | felled | dead

// A tree that's gone keeps the size that it had then.
pub data SampleTree { fate: Fate, height: F64, diameter: F64 }

// Returns the sample as it is in the last of these years, in the order that its trees are lost.
pub fn sample(years: [Year], planted: Int) -> List<SampleTree> {
  require not years.is_empty() and planted > 0

  var trees = List<SampleTree>()
  for year in years {
    // However few trees are left, the picture keeps one.
    standing = max(1, scaled(year.standing.count, planted))
    while trees.size < sample_size - standing {
      stumps = trees.count(tree => tree.fate is :felled)
      is_felled =
        year.is_thinned() and (stumps < scaled(year.total_felled, planted) or year.total_dead == 0)
      fate: Fate = if is_felled { :felled } else { :dead }
      trees.push(SampleTree { fate, height: year.height, diameter: year.before_cut.diameter })
    }
  }

  now = years[years.size - 1]
  living = SampleTree { fate: :standing, height: now.height, diameter: now.standing.diameter }
  trees + List.filled(sample_size - trees.size, living)
}

fn scaled(count: Int, planted: Int) -> Int { (2 * count * sample_size + planted) / (2 * planted) }
