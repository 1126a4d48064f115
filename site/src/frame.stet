// Fits a stage into a picture of a fixed size, with the audience at the bottom.
import ./rules/stage { Stage }
import ./rules/track { Track }
import ./rules/vector { Vector }

pub const width = 1000.0
pub const height = 620.0

// The margins leave room for the flags on marks at the stage's edge, and for the labels.
const widest = 880.0
const deepest = 520.0

// `scale` is in the picture's units to a centimeter, and `origin` is the middle of the front edge.
pub data Frame { scale: F64, origin: Vector, boards: Rectangle }

// Where the stage is in the picture.
pub data Rectangle { left: F64, back: F64, wide: F64, deep: F64 }

pub fn Frame.new(stage: Stage) -> Frame {
  scale = min(widest / F64(stage.width), deepest / F64(stage.depth))
  (wide, deep) = (F64(stage.width) * scale, F64(stage.depth) * scale)
  origin = Vector { x: width / 2.0, y: (height + deep) / 2.0 }
  boards = Rectangle { left: origin.x - wide / 2.0, back: origin.y - deep, wide, deep }
  Frame { scale, origin, boards }
}

pub fn Frame.to_picture(self, place: Vector) -> Vector {
  @origin + Vector { x: place.x, y: -place.y } * @scale
}

pub fn Frame.to_floor(self, point: Vector) -> Vector {
  Vector { x: point.x - @origin.x, y: @origin.y - point.y } / @scale
}

// A place on the floor as SVG writes a point.
pub fn Frame.point(self, place: Vector) -> Text {
  point = @to_picture(place)
  "{point.x.to_fixed(1)},{point.y.to_fixed(1)}"
}

pub fn Frame.points(self, track: Track) -> Text {
  track.vertices.map(vertex => @point(vertex.in_cm())).join(" ")
}

// A path with a dot at each place, when it's drawn with round caps.
pub fn Frame.dots(self, places: [Vector]) -> Text {
  places.map(place => "M{@point(place)}h0").join("")
}

test "stage left is on the right, and upstage is at the top" {
  frame = Frame(Stage { width: 1000, depth: 800 })
  expect frame.point(Vector { x: 0.0, y: 0.0 }) == "500.0,570.0"
  expect frame.point(Vector { x: 400.0, y: 800.0 }) == "760.0,50.0"
  expect (frame.to_floor(Vector { x: 760.0, y: 50.0 }) - Vector { x: 400.0, y: 800.0 }).length()
    < 0.01
}
