// How the page writes its figures.
import ./rules/piece { ticks_per_count }
import ./rules/stage { Spot }
import ./rules/track { mm_per_cm }

// Such as "2.45 m", or "14 m".
pub fn meters(cm: Int) -> Text { "{hundredths(cm)} m" }

// A floor mark, as it's measured from the center line and the front edge. Stage left and stage
// right are the dancer's own, as she faces the audience.
pub fn spot(spot: Spot) -> Text {
  side = if spot.x > 0 { "SL" } else { "SR" }
  across = if spot.x == 0 { "Center" } else { "{meters(spot.x.abs())} {side}" }
  "{across}, {meters(spot.y)} up"
}

// A stride is rounded up, so that one which is over the limit never reads as if it were at it.
pub fn stride(mm: Int) -> Text { "{mm.ceil_div(mm_per_cm)} cm" }

// A moment in the music, such as "13" or "13.45".
pub fn count(time: Int) -> Text { hundredths(time) }

// A dancer can't use a finer count than a quarter, so the cards round to one.
pub fn nearest_quarter(time: Int) -> Int {
  claim if time >= 0 { result % 25 == 0 and (result - time).abs() <= 12 }

  (time + quarter / 2) / quarter * quarter
}

const quarter = ticks_per_count / 4

// Such as "13" or "13½".
pub fn in_quarters(time: Int) -> Text {
  "{time / ticks_per_count}{["", "¼", "½", "¾"][time % ticks_per_count / quarter]}"
}

// A length of time, such as "1 count" or "0.75 counts".
pub fn counts(ticks: Int) -> Text {
  if ticks == ticks_per_count { "1 count" } else { "{hundredths(ticks)} counts" }
}

fn hundredths(n: Int) -> Text {
  (whole, part) = (n / 100, n % 100)
  if part == 0 { return "{whole}" }
  if part % 10 == 0 { "{whole}.{part / 10}" } else { "{whole}.{part.zero_pad(2)}" }
}

expect [meters(1400), meters(250), meters(5)] == ["14 m", "2.5 m", "0.05 m"]
expect [stride(750), stride(751)] == ["75 cm", "76 cm"]
expect [counts(100), counts(0), counts(175)] == ["1 count", "0 counts", "1.75 counts"]

// Dancers count in eights. Count 13 is "2nd eight, 5".
pub fn in_eights(count: Int) -> Text {
  "{ordinal((count - 1) / 8 + 1)} eight, {(count - 1) % 8 + 1}"
}

fn ordinal(n: Int) -> Text {
  ending = match if 11 <= n % 100 <= 13 { 0 } else { n % 10 } {
    1 => "st"
    2 => "nd"
    3 => "rd"
    else => "th"
  }

  "{n}{ending}"
}

expect [8, 9, 24, 81, 161].map(in_eights)
  == ["1st eight, 8", "2nd eight, 1", "3rd eight, 8", "11th eight, 1", "21st eight, 1"]

expect [812, 813, 875, 888].map(time => in_quarters(nearest_quarter(time)))
  == ["8", "8¼", "8¾", "9"]
