// The numbers in a plan that are set by sliders.
import ./plan { Plan }

pub table Dial  | low: Int | high: Int | step: Int | label: Str             | unit: Str {
  share         | 5        | 75        | 1         | "Heaviest thinning"    | "%"
  slenderness   | 60       | 110       | 1         | "Most slender trunk"   | " to 1"
  crowding_line | 600      | 2000      | 50        | "Crowding line"        | " per ha"
  die_off       | 2        | 50        | 1         | "Deaths"               | "% a year"
  thickening    | 10       | 25        | 1         | "Thickening"           | " mm per m"
  felled_size   | 60       | 100       | 1         | "Size of felled trees" | "%"
  usable_share  | 40       | 100       | 1         | "Usable timber"        | "%"
}

pub table hint(dial: Dial) -> Str {
  :share         => "Flags a cut that fells more of the trees."
  :slenderness   => "Flags a greater ratio of height to thickness."
  :crowding_line => "How many 25 cm trunks fit before any die."
  :die_off       => "Of the trees that are over the line."
  :thickening    => "For each meter of height, given room."
  :felled_size   => "The first to go, against the average trunk."
  :usable_share  => "Of the wood in each felled trunk."
}

pub fn Dial.read(self, plan: Plan) -> Int {
  // Whatever a plan holds, its slider can show it.
  claim @low <= result <= @high

  match self {
    :share => plan.limits.share
    :slenderness => plan.limits.slenderness
    :crowding_line => plan.assumptions.crowding_line
    :die_off => plan.assumptions.die_off
    :thickening => plan.assumptions.thickening
    :felled_size => plan.assumptions.felled_size
    :usable_share => plan.assumptions.usable_share
  }
}

pub fn Dial.turned(self, take plan: Plan, to: Int) -> Plan {
  require @low <= to <= @high

  claim never panics
  claim every dial: Dial {
    dial.read(result) == if dial == self { to } else { dial.read(plan) }
  }

  // No slider touches the plot count, the height curve or a cut.
  claim result.plot == plan.plot and result.curve == plan.curve and result.schedule == plan.schedule

  match self {
    :share => plan.limits.share = to
    :slenderness => plan.limits.slenderness = to
    :crowding_line => plan.assumptions.crowding_line = to
    :die_off => plan.assumptions.die_off = to
    :thickening => plan.assumptions.thickening = to
    :felled_size => plan.assumptions.felled_size = to
    :usable_share => plan.assumptions.usable_share = to
  }

  plan
}
