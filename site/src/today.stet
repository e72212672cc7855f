// What a member knows of the stand as it is today.
import json { Json }
import ./heights { oldest_age }
import ./plot { PlotCount }

pub const youngest_today = 5

pub type AgeToday = Int where youngest_today <= it <= oldest_age

pub type Tenths = Decimal(1)
pub type Centimeters = Tenths where 1 <= it <= 100

// The living trees in the sample plot, and their average thickness.
pub data Measurement { living: PlotCount, thickness: Centimeters }
pub Measurement is Json

pub data Today { age: AgeToday, measurement: Measurement? = none }
pub Today is Json

// Returns 0 if there's no measurement.
pub fn living_count(today: Today?) -> Int {
  measurement = (today else return 0).measurement else return 0
  measurement.living
}
