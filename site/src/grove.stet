// A picture of the stand from the side, in the year that's being looked at.
import ./axes { Axis }
import ./heights { oldest_age }
import ./planner
import ./sample { SampleTree, sample, sample_size }
import ./viewing
import ./words { tick_label }

const rows = 5
const columns = sample_size / rows
const front_row_y = 266.0
const tallest_tree = 232.0

// Trunks are drawn at a few times their true width, or their thickening wouldn't be seen.
const units_per_centimeter = 0.2

live trees = sample(planner.forecast.years[..=viewing.age], planner.forecast.site.planted)
live full_height = planner.forecast.site.heights[oldest_age]
live units_per_meter = tallest_tree / @full_height

pub view Grove() {
  <figure>
    <svg viewBox="0 0 320 280" role="img" aria-label="The stand from the side">
      <path class="far-hills" d="M0 170Q40 120 85 150T170 135T255 140T320 115V280H0z"/>
      <path class="near-hills" d="M0 190Q60 165 120 195T230 185T320 190V280H0z"/>
      <path class="floor" d="M0 226Q160 216 320 226V280H0z"/>
      for row in 0..rows {
        <g class="depth-{row}">
          for column in 0..columns { <Planted row={row} column={column}/> }
        </g>
      }
      <Ruler/>
    </svg>
    <figcaption>
      if viewing.is_at_end {
        "This is the eve of the final harvest."
      } else {
        "Each tree or stump is about 1% of those planted."
      }
    </figcaption>
  </figure>
}

view Ruler() {
  for i, meters in Axis.linear(0.0, @full_height, 4).ticks key i {
    if 0.0 < meters <= @full_height * 1.08 {
      <g class="ruler" transform="translate(0 {front_row_y - meters * @units_per_meter})">
        <path d="M0 0h22"/>
        <text x="3" y="-3">"{tick_label(meters)} m"</text>
      </g>
    }
  }
}

view Planted(row: Int, column: Int) {
  // Stepping by 37 visits every tree once, and spreads the losses evenly along each row.
  turn = ((row * columns + column) * 37 + 11) % sample_size
  x = 36.0 + F64(column) * 13.6 + F64(row * 8 % 13) + F64(turn % 3)
  y = front_row_y - F64(rows - 1 - row) * 9.0 + F64(turn % 4)
  size = 0.86 + F64(row) * 0.027 + F64(turn % 7) * 0.011

  <g transform="translate({x} {y}) scale({size})"><Tree tree={@trees[turn]}/></g>
}

view Tree(tree: SampleTree) {
  height = tree.height * @units_per_meter
  width = tree.diameter * units_per_centimeter

  match tree.fate {
    :standing => {
      <path
        class="trunk"
        d="M-.6 0L-.45 -.04L-.05 -.95h.1L.45 -.04L.6 0z"
        transform="scale({width} {height})"
      />
      <Crown top={height} width={3.0 + width * 5.0} length={height * crown_share(tree)}/>
    }
    :felled => <g class="stump" transform="scale({width * 1.2})">
      <path d="M-.65 0L-.5 -.7h1L.65 0z"/>
      <ellipse cy="-.7" rx=".5" ry=".22"/>
    </g>
    :dead => <path
      class="snag"
      d="M-.45 0L-.3 -.55L-1.4 -.63L-.28 -.59L-.15 -1L.2 -.95L.24 -.77L1.3 -.82L.26 -.73L.45 0z"
      transform="scale({width} {height * 0.6})"
    />
  }
}

// A slender tree is one that has been shaded, and has lost its lower branches.
fn crown_share(tree: SampleTree) -> F64 {
  (0.46 * tree.diameter / tree.height).pow(1.7).clamp(0.2, 0.85)
}

view Crown(top: F64, width: F64, length: F64) {
  <g class="crown" transform="translate(0 {-top}) scale({width} {length})">
    <HalfCrown/>
    <HalfCrown class="shaded" transform="scale(-1 1)"/>
  </g>
}

view HalfCrown(...path) {
  <path
    d="M.01 0Q-.08 .15-.2 .27L-.11 .26Q-.2 .42-.33 .52L-.2 .5Q-.3 .67-.44 .77L-.28 .75Q-.36 .9-.5 1Q-.2 1.02 .01 .94z"
    ...
  />
}
