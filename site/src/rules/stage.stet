// The stage, and places on it. Lengths here are in centimeters.
import json { Json }

// Marks land on a grid, which is as fine as anyone can tape a floor.
pub const grid = 5

pub const shortest_side = 400
pub const longest_side = 3000

pub type Side = Int where shortest_side <= it <= longest_side
pub type Across = Int where -longest_side / 2 <= it <= longest_side / 2
pub type Upstage = Int where 0 <= it <= longest_side

// x runs from the center line toward stage left, which is the audience's right, and y runs upstage
// from the front edge. Measuring from the center line makes a mirror image exact.
pub data Spot is Json { x: Across, y: Upstage }

pub data Stage is Json { width: Side, depth: Side }

pub fn Spot.mirrored(self) -> Spot { Spot { x: -@x, y: @y } }

// A spot on an edge is on the stage. Claims say it in these words, and don't rely on `contains`.
pub spec fn is_on(spot: Spot, stage: Stage) -> Bool {
  2 * spot.x.abs() <= stage.width and 0 <= spot.y <= stage.depth
}

pub fn Stage.contains(self, spot: Spot) -> Bool {
  claim result == is_on(spot, self)

  -(@width / 2) <= spot.x <= @width / 2 and spot.y <= @depth
}

// The spot on the stage that's nearest to a place which may be off it.
pub fn Stage.nearest(self, x: Int, y: Int) -> Spot {
  claim is_on(result, self)
  claim every spot: Spot {
    if is_on(spot, self) {
      (result.x - x).abs() <= (spot.x - x).abs() and (result.y - y).abs() <= (spot.y - y).abs()
    }
  }

  Spot { x: x.clamp(-(@width / 2), @width / 2), y: y.clamp(0, @depth) }
}

test "a place off the stage is brought to its edge" {
  stage = Stage { width: 1000, depth: 800 }
  expect stage.nearest(-900, 900) == Spot { x: -500, y: 800 }
  expect stage.nearest(120, -1) == Spot { x: 120, y: 0 }
}
