// What a member knows of the stand as it is today.
import json { Json }
import ./heights { oldest_age }

pub const youngest_today = 5

pub type AgeToday = Int where youngest_today <= it <= oldest_age

pub data Today { age: AgeToday }
pub Today is Json
