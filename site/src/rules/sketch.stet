// Turns a stroke that's drawn by hand into a few marks, whose curve follows it. Lengths are in
// centimeters.
import ./dance_file { most_marks }
import ./stage { Spot, Stage }
import ./track { Track }
import ./vector { Vector }

// A curve is close if it's this near its stroke all along, and passes this near all of it.
pub const closeness = 50

// Wobbles smaller than this are the hand's, and not the dance's.
const wobble = 45.0

// A stroke shorter than this is a slip.
const shortest = 100.0

// Lines are compared at places that are this far apart.
const grain = 2.0

// It only fails to be close if it has all the marks that a file may have.
pub data Sketch { spots: List<Spot>, is_close: Bool }

// Starts from the stroke's ends, and keeps adding a mark where the curve is furthest off. Each span
// is held to its own part of the stroke, so that a ring that's drawn twice is walked twice.
pub fn Sketch.of(drawn: [Vector], stage: Stage) -> Sketch? {
  if drawn.is_empty() { return none }
  on_stage = evened(drawn).map(place => place.kept_on(stage))
  if length(on_stage) < shortest { return none }

  stroke = Stroke { places: evened(on_stage), stage }
  var kept: List<Int> = [0, stroke.places.size - 1]
  while kept.size < most_marks {
    misses = stroke.misses(kept)
    worst = misses.find(misses.max() else 0.0) else panic("there's always a span")
    if misses[worst] <= wobble { break }
    kept = stroke.settled(stroke.split(kept, worst))
  }

  kept = stroke.pruned(kept)
  curve = evened(stroke.spans(kept).flat_map(span => span.curve))
  Sketch { spots: stroke.spots(kept), is_close: apart(curve, stroke.places) <= F64(closeness) }
}

// The marks that are `kept` are given by their positions in `places`.
data Stroke { places: List<Vector>, stage: Stage }

// The curve from one mark to the next, and what was drawn between them.
data Span { curve: List<Vector>, drawn: [Vector] }

fn Stroke.spots(self, kept: [Int]) -> List<Spot> { kept.map(at => @places[at].snapped_to(@stage)) }

fn Stroke.spans(self, kept: [Int]) -> List<Span> {
  track = Track.through(@spots(kept), @stage)
  List.filled_by(kept.size - 1, i => {
    (from, to) = (track.marks_along[i], track.marks_along[i + 1])
    curve = track.vertices.filter(it => from <= it.along <= to).map(it => it.in_cm())
    Span { curve, drawn: @places[kept[i]..kept[i + 1] + 1] }
  })
}

// How far off the curve is in each span.
fn Stroke.misses(self, kept: [Int]) -> List<F64> {
  @spans(kept).map(span => apart(evened(span.curve), span.drawn))
}

// A rough look at how badly some marks fit. Two that are together would make a neat corner, but
// hide each other, or be a pause that nobody drew. So that counts before any miss.
fn Stroke.misfit(self, kept: [Int]) -> (Int, F64) {
  spans = @spans(kept)
  crowded = spans.count(span => (span.curve[0] - span.curve[span.curve.size - 1]).length() < wobble)
  (crowded, spans.sum(span => apart(thinned(span.curve), thinned(span.drawn)).pow(4.0)))
}

// Adds the best of several marks in one span.
fn Stroke.split(self, kept: [Int], span: Int) -> List<Int> {
  (from, to) = (kept[span], kept[span + 1])
  tries = List.filled_by(7, i => (kept + [from + (to - from) * (i + 1) / 8]).sorted())
  tries.min_by(it => @misfit(it)) else panic("there are seven")
}

// Drops marks that the later ones have made needless.
fn Stroke.pruned(self, kept: [Int]) -> List<Int> {
  tries = kept[1..kept.size - 1].map(dropped => kept.filter(at => at != dropped))
  fewer = @settled(tries.min_by(it => @misfit(it)) else return kept)
  if @misses(fewer).all(miss => miss <= wobble) { @pruned(fewer) } else { kept }
}

// Slides each mark along the stroke wherever that helps, by less and less of the way to the next.
fn Stroke.settled(self, kept: [Int]) -> List<Int> {
  var best: List<Int> = kept, least = @misfit(kept)
  for share in [2, 4, 8, 16] {
    for mark in 1..best.size - 1 {
      for neighbor in [mark - 1, mark + 1] {
        var slid = best
        slid[mark] += (best[neighbor] - best[mark]) / share
        misfit = @misfit(slid)
        if misfit < least { (best, least) = (slid, misfit) }
      }
    }
  }

  best
}

fn length(line: [Vector]) -> F64 {
  var total = 0.0
  for i in 1..line.size { total += (line[i] - line[i - 1]).length() }
  total
}

// The same line, with a place at each grain of its length and at its end.
fn evened(line: [Vector]) -> List<Vector> {
  var places: List<Vector> = [line[0]], ahead = grain
  for i in 1..line.size {
    step = line[i] - line[i - 1]
    while ahead < step.length() {
      places.push(line[i - 1] + step.unit() * ahead)
      ahead += grain
    }

    ahead -= step.length()
  }

  places + [line[line.size - 1]]
}

// Just enough of a line's places to show its shape.
fn thinned(line: [Vector]) -> List<Vector> {
  List.filled_by(13, i => line[(line.size - 1) * i / 12])
}

// The furthest that a place of either line is from the other line.
fn apart(one: [Vector], other: [Vector]) -> F64 { max(strays(one, other), strays(other, one)) }

fn strays(places: [Vector], line: [Vector]) -> F64 {
  var longest = grain, most = 0.0
  for i in 1..line.size { longest = max(longest, (line[i] - line[i - 1]).length()) }
  for place in places {
    var least = F64.infinity(), i = 1
    while i < line.size and least > most {
      distance = place.distance_to_segment(line[i - 1], line[i])
      least = min(least, distance)

      // From that far off, the line takes at least this many segments to come any nearer.
      i += 1 + ((distance - least) / longest).floor().to_int_clamped(0, line.size)
    }

    most = max(most, least)
  }

  most
}
