// A place or a direction on the floor, for the sums that need fractions.
import ./stage { Spot, Stage, grid }

pub data Vector { x: F64 = 0.0, y: F64 = 0.0 }
pub Vector is vector

pub fn Vector.of(spot: Spot) -> Vector { Vector { x: F64(spot.x), y: F64(spot.y) } }

pub fn Vector.dot(self, other: Vector) -> F64 { @x * other.x + @y * other.y }

// This is positive if the other points to the left, negative if to the right, and zero if in line.
pub fn Vector.cross(self, other: Vector) -> F64 { @x * other.y - @y * other.x }

pub fn Vector.length(self) -> F64 { @dot(self).sqrt() }

// The same direction with a length of one. A vector of zero has no direction, and stays zero.
pub fn Vector.unit(self) -> Vector {
  if @length() == 0.0 { self } else { self / @length() }
}

// The way to this from the nearest place on the segment between two others.
pub fn Vector.offset_from_segment(self, from: Vector, to: Vector) -> Vector {
  span = to - from
  if span.length() == 0.0 { return self - from }
  share = ((self - from).dot(span) / span.dot(span)).clamp(0.0, 1.0)
  self - from - span * share
}

pub fn Vector.distance_to_segment(self, from: Vector, to: Vector) -> F64 {
  @offset_from_segment(from, to).length()
}

// The nearest place that's on the stage.
pub fn Vector.kept_on(self, stage: Stage) -> Vector {
  side = F64(stage.width / 2)
  Vector { x: @x.clamp(-side, side), y: @y.clamp(0.0, F64(stage.depth)) }
}

// The nearest point of the grid that's on the stage.
pub fn Vector.snapped_to(self, stage: Stage) -> Spot {
  stage.nearest(rounded(@x / F64(grid)) * grid, rounded(@y / F64(grid)) * grid)
}

// The nearest centimeter that's on the stage, for where the grid is too coarse to keep marks in
// line.
pub fn Vector.rounded_to(self, stage: Stage) -> Spot { stage.nearest(rounded(@x), rounded(@y)) }

// Halves round away from zero, so that a place and its mirror image round alike.
pub fn rounded(value: F64) -> Int { value.round().to_int_clamped(-(1 << 40), 1 << 40) }
