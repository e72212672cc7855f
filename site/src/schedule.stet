// When the stand is thinned, how heavily, and when the rest is harvested.
import json { Json }
import ./heights { oldest_age }

pub const youngest_cut = 5
pub const youngest_harvest = 20
pub const lightest_cut = 1
pub const heaviest_cut = 80

// A stand that's opened faster than this may blow down, and no crew wants to come back sooner.
pub const fewest_years_apart = 3

pub type Percent = Int where lightest_cut <= it <= heaviest_cut

// A thinning fells a share of the trees that are standing at that age.
pub data Cut { age: Int, percent: Percent }
pub Cut is Json

pub type Schedule { pub readonly cuts: List<Cut>, pub readonly harvest_age: Int }
  claim youngest_harvest <= @harvest_age <= oldest_age
  claim every cut in @cuts { youngest_cut <= cut.age < @harvest_age }
  // The cuts are in order, and no year has two.
  // allow(slow-guard): Fewer than 100 cuts can be in order, so a longer list fails early.
  claim every later in 0..@cuts.size {
    every earlier in 0..later { @cuts[earlier].age < @cuts[later].age }
  }

pub Schedule is Json

pub fn Schedule.new(harvest_age: Int) -> Schedule {
  require youngest_harvest <= harvest_age <= oldest_age

  Schedule { cuts: [], harvest_age }
}

// Returns 0 for a year with no thinning.
pub fn Schedule.percent_at(self, age: Int) -> Int {
  claim every cut in @cuts {
    if cut.age == age { result == cut.percent }
  }

  claim (result == 0) == every cut in @cuts { cut.age != age }
  claim 0 <= result <= heaviest_cut

  for cut in @cuts {
    if cut.age == age { return cut.percent }
  }

  0
}

pub fn Schedule.is_free(self, age: Int) -> Bool {
  claim result == (youngest_cut <= age < @harvest_age and every cut in @cuts { cut.age != age })

  youngest_cut <= age < @harvest_age and @percent_at(age) == 0
}

// Whether a thinning at this age is, or would be, too close to another on either side.
pub fn Schedule.is_too_close(self, age: Int) -> Bool {
  claim result == any cut in @cuts { cut.age != age and age - 3 < cut.age < age + 3 }

  @cuts.any(
    cut => cut.age != age and cut.age - fewest_years_apart < age < cut.age + fewest_years_apart
  )
}

// Whether this age has the later thinning of a pair that's too close.
pub fn Schedule.thins_too_soon_at(self, age: Int) -> Bool {
  claim result == (@percent_at(age) > 0 and (@percent_at(age - 1) > 0 or @percent_at(age - 2) > 0))

  @percent_at(age) > 0 and @cuts.any(cut => cut.age < age < cut.age + fewest_years_apart)
}

// Returns the age of every thinning that's too close to another.
pub fn Schedule.close_ages(self) -> List<Int> {
  claim every earlier in @cuts {
    every later in @cuts {
      if 0 < later.age - earlier.age < 3 { result.has(earlier.age) and result.has(later.age) }
    }
  }

  claim every age in result { @percent_at(age) > 0 and @is_too_close(age) }

  @cuts.map(cut => cut.age).filter(age => @is_too_close(age))
}

// Changes nothing if that year can't take a cut.
pub fn Schedule.with_cut(take self, cut: Cut) -> Schedule {
  claim result.harvest_age == @harvest_age
  claim if @is_free(cut.age) { is_permutation(result.cuts, @cuts + [cut]) } else { result == self }
  claim has_same_cuts_before(self, result, cut.age)

  if not @is_free(cut.age) { return self }
  @cuts.insert(@cuts.find_where(other => other.age > cut.age) else @cuts.size, cut)
  self
}

pub fn Schedule.without_cut(self, index: Size) -> Schedule {
  require index < @cuts.size

  claim result.harvest_age == @harvest_age
  claim result.cuts == @cuts[..index] + @cuts[index + 1..]

  var cuts = @cuts
  _ = cuts.remove(index)
  Schedule { ..self, cuts }
}

// Drops the cuts from this age on.
pub fn Schedule.before(self, end: Int) -> Schedule {
  claim result.harvest_age == @harvest_age and has_same_cuts_before(self, result, end)
  claim every cut in result.cuts { cut.age < end }

  Schedule { ..self, cuts: @cuts[..@cuts.find_where(cut => cut.age >= end) else @cuts.size] }
}

// No cut before `end` has been added, changed or removed.
pub spec fn has_same_cuts_before(a: Schedule, b: Schedule, end: Int) -> Bool {
  every age in 0..end { a.percent_at(age) == b.percent_at(age) }
}

// Returns the first and last ages that a cut can move to without reaching its neighbors.
pub fn Schedule.room_for(self, index: Size) -> (Int, Int) {
  require index < @cuts.size

  // Those are all the ages that keep it after the earlier cuts, and before whatever comes later.
  claim every age: Int {
    (result.0 <= age <= result.1)
      == (youngest_cut <= age < @harvest_age
        and (every other in 0..index { @cuts[other].age < age })
        and every other in index + 1..@cuts.size { age < @cuts[other].age })
  }

  first = if index == 0 { youngest_cut } else { @cuts[index - 1].age + 1 }
  next = if index + 1 < @cuts.size { @cuts[index + 1].age } else { @harvest_age }
  (first, next - 1)
}

// Moves a cut as near to the wanted age as its neighbors allow.
pub fn Schedule.with_cut_moved(self, index: Size, wanted: Cut) -> Schedule {
  require index < @cuts.size

  claim result.harvest_age == @harvest_age and result.cuts.size == @cuts.size
  claim result.cuts[index].percent == wanted.percent
  spec room = @room_for(index)
  claim if room.0 <= wanted.age <= room.1 { result.cuts[index].age == wanted.age }
  claim if wanted.age < room.0 { result.cuts[index].age == room.0 }
  claim if wanted.age > room.1 { result.cuts[index].age == room.1 }
  claim every other in 0..@cuts.size { other == index or result.cuts[other] == @cuts[other] }

  (first, last) = @room_for(index)
  var cuts = @cuts
  cuts[index] = Cut { ..wanted, age: wanted.age.clamp(first, last) }
  Schedule { ..self, cuts }
}

pub fn Schedule.earliest_harvest(self) -> Int {
  last = @cuts.last() else return youngest_harvest
  max(youngest_harvest, last.age + 1)
}

// Moves the final harvest as near to the wanted age as the last cut allows.
pub fn Schedule.with_harvest_at(self, wanted: Int) -> Schedule {
  claim result.cuts == @cuts
  claim if youngest_harvest <= wanted <= oldest_age and every cut in @cuts { cut.age < wanted } {
    result.harvest_age == wanted
  }

  Schedule { ..self, harvest_age: wanted.clamp(@earliest_harvest(), oldest_age) }
}
