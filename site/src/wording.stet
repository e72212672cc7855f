// The page's words that depend on whether there's an age today.
import ./planner

live has_age = planner.age_today is not none

pub live timber_label: Text = if @has_age { "Timber to come" } else { "Timber in all" }

// This goes at the end of a statement about the years ahead.
pub live from_today: Text = if @has_age { " from today on" } else { "" }

// The stand that the plan is compared with, as a label and within a sentence.
pub live baseline_label: Text = if @has_age { "No more thinning" } else { "Never thinned" }
pub live baseline_phrase: Text = if @has_age { "with no more thinning" } else { "never thinned" }
