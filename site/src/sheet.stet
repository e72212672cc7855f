// Finds room for labels on a chart. Lengths are in rem, and places are measured from the top left
// corner of the drawing area.
import ./axes { Spot }

// The size of a label, a dot or a knob.
pub data Extent { width: F64, height: F64 }

// How far a label's nearest edges are from its spot, to the right and down. Zero centers it.
pub data Side { x: F64 = 0.0, y: F64 = 0.0 }

// How much of a label is to the left of where its side leads to, or above it.
pub fn share_before(offset: F64) -> F64 {
  if offset < 0.0 { 1.0 } else if offset > 0.0 { 0.0 } else { 0.5 }
}

// The part of a drawing area that something takes up.
pub data Patch { left: F64, top: F64, size: Extent }

fn Patch.overlaps(self, other: Patch) -> Bool {
  @left < other.left + other.size.width
    and other.left < @left + @size.width
    and @top < other.top + other.size.height
    and other.top < @top + @size.height
}

// A chart's drawing area, and the patches that have been taken on it so far.
pub data Sheet { width: F64, height: F64, taken: List<Patch> = [] }

pub fn Sheet.patch(self, size: Extent, spot: Spot, side: Side = Side {}) -> Patch {
  Patch {
    left: @width * spot.x / 100.0 + side.x - size.width * share_before(side.x),
    top: @height * spot.y / 100.0 + side.y - size.height * share_before(side.y),
    size,
  }
}

// A label may stick out of the drawing area a little, into the padding that chart.css gives a chart
// and style.css a panel.
fn Sheet.holds(self, patch: Patch) -> Bool {
  -1.2 <= patch.left
    and patch.left + patch.size.width <= @width + 1.5
    and -0.6 <= patch.top
    and patch.top + patch.size.height <= @height + 0.25
}

// Returns false, and takes nothing, if any of the patch has been taken already.
pub fn Sheet.take_if_free(edit self, patch: Patch) -> ignorable Bool {
  if @taken.any(other => other.overlaps(patch)) { return false }
  @taken.push(patch)
  true
}

// One that has no room still has a side, where it covers least.
pub data Label { side: Side, has_room: Bool }

// Puts a label on the first of these sides that's in the panel, free, and clear of the knobs.
pub fn Sheet.place(edit self, size: Extent, spot: Spot, sides: [Side], knobs: [Patch]) -> Label {
  inside = sides.filter(side => @holds(@patch(size, spot, side: side)))
  side = inside.min_by(side => {
    patch = @patch(size, spot, side: side)
    @taken.count(other => other.overlaps(patch)) + knobs.count(knob => knob.overlaps(patch))
  }) else sides[0]

  patch = @patch(size, spot, side: side)
  if not @holds(patch) or knobs.any(knob => knob.overlaps(patch)) {
    return Label { side, has_room: false }
  }

  Label { side, has_room: @take_if_free(patch) }
}
