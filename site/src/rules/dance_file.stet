// A file of dancers: the marks that its curve goes through, and when it goes.
import json { Json }
import ./holds { Hold, clash }
import ./lateness { Late, first_caught_up, keep_order, late_by }
import ./stage { Spot }

pub const most_marks = 12
pub const most_dancers = 16
pub const longest_delay = 15
pub const widest_spacing = 16
pub const latest_count = 999

// A stride is entered in centimeters.
pub const least_stride = 20
pub const most_stride = 200

// The music's first count is 1. Everyone takes one step to a count.
pub type Count = Int where 1 <= it <= latest_count
pub type Delay = Int where 0 <= it <= longest_delay
pub type Dancers = Int where 1 <= it <= most_dancers
pub type Spacing = Int where 1 <= it <= widest_spacing
pub type Stride = Int where least_stride <= it <= most_stride

// A file is known by its color.
pub table Ribbon | label: Str {
  rose           | "Rose"
  gold           | "Gold"
  jade           | "Jade"
  iris           | "Iris"
}

pub Ribbon is Json

// A pin is the count of the music on which the leader stands on the mark. A delay doesn't move it.
pub data Mark is Json { spot: Spot, pin: Count? = none }

// The leader enters `delay` counts after the `cue`, and each dancer follows `spacing` counts behind
// the one before, unless either is `late`. Where no pin lies ahead to set the pace, they walk at
// about `easy_stride`. `names` says who dances each place, as far as that has been filled in. The
// `holds` keep their counts, as pins do.
pub data DanceFile is Json {
  ribbon: Ribbon,
  marks: List<Mark>,
  dancers: Dancers = 6,
  spacing: Spacing = 4,
  cue: Count = 1,
  delay: Delay = 0,
  easy_stride: Stride = 55,
  names: List<Text> = [],
  holds: List<Hold> = [],
  late: List<Late> = [],
}
  where 2 <= marks.size <= most_marks and are_in_order(cue + delay, marks),
    clash(holds, cue + delay, marks) is none,
    late.size <= dancers and late_by(late, 0) == 0,
    first_caught_up(late, dancers, spacing) is none

// The first mark belongs to the entry, and each pin comes after the entry and the pins before it.
pub fn are_in_order(entry: Int, marks: [Mark]) -> Bool {
  claim result == every i, mark in marks {
    if mark.pin is some(pin) {
      i != 0 and entry < pin and every later in i + 1..marks.size {
        if marks[later].pin is some(next) { pin < next }
      }
    }
  }

  marks.size.all_below(i => {
    pin = marks[i].pin else return true
    i > 0 and pin > entry and marks[..i].all(earlier => (earlier.pin else 0) < pin)
  })
}

pub fn DanceFile.entry(self) -> Int { @cue + @delay }

// Whether a leader who entered on that count would be too late for a pin.
pub fn DanceFile.misses_pin(self, entry: Int) -> Bool {
  claim result == any mark in @marks { mark.pin is some(pin) and pin <= entry }

  not are_in_order(entry, @marks)
}

pub fn DanceFile.misses_hold(self, entry: Int) -> Bool {
  claim result == any hold in @holds { hold.from <= entry }

  @holds.first() is some(first) and first.from <= entry
}

// The count of a file's first pin or its first hold, which its leader has to enter before.
pub data Deadline { count: Count, set_by: Fixture }

pub type Fixture = pin | hold

// If a pin and a hold have the same count, it's the pin's.
pub fn DanceFile.deadline(self) -> Deadline? {
  pins = @marks.filter_map(mark => mark.pin).map(count => Deadline { count, set_by: :pin })
  (pins + @holds.map(hold => Deadline { count: hold.from, set_by: :hold })).min_by(it => it.count)
}

// The same file with another delay, or none if it would then miss a pin or a hold.
pub fn DanceFile.delayed(self, delay: Delay) -> DanceFile? {
  claim (result is none)
    == ((any mark in @marks { mark.pin is some(pin) and pin <= @cue + delay })
      or any hold in @holds { hold.from <= @cue + delay })
  claim if result is some(file) { file == DanceFile { ..self, delay } }

  if @misses_pin(@cue + delay) or @misses_hold(@cue + delay) { return none }
  DanceFile { ..self, delay }
}

// A change is refused if that dancer would no longer enter before the one behind her.
pub data CaughtUp { dancer: Int }

pub fn DanceFile.with_late(self, dancer: Size, counts: Late) -> DanceFile {
  require 0 < dancer < @dancers

  // It's refused just if she wouldn't enter after the one ahead, and before the one behind.
  claim fails
    == (@spacing + counts <= late_by(@late, dancer - 1)
      or (dancer + 1 < @dancers and counts >= @spacing + late_by(@late, dancer + 1)))
  claim if succeeds {
    result == DanceFile { ..self, late: result.late } and every i in 0..@dancers {
      late_by(result.late, i) == if i == dancer { counts } else { late_by(@late, i) }
    }
  }

  late = List.filled_by(@dancers, i => if i == dancer { counts } else { late_by(@late, i) })
  @lined_up(@dancers, @spacing, late)
}

pub fn DanceFile.with_spacing(self, spacing: Spacing) -> DanceFile {
  claim succeeds == keep_order(@late, @dancers, spacing)
  claim if succeeds {
    every i in 0..@dancers { late_by(result.late, i) == late_by(@late, i) }
  }

  @lined_up(@dancers, spacing, @late)
}

// A place that's cut forgets how late it was.
pub fn DanceFile.with_dancers(self, dancers: Dancers) -> DanceFile {
  claim succeeds == keep_order(@late, dancers, @spacing)
  claim if succeeds {
    every i: Size {
      late_by(result.late, i) == if i < dancers { late_by(@late, i) } else { 0 }
    }
  }

  @lined_up(dancers, @spacing, @late)
}

fn DanceFile.lined_up(self, dancers: Dancers, spacing: Spacing, all_late: [Late]) -> DanceFile {
  late = lateness.of_first(dancers, all_late)
  if first_caught_up(late, dancers, spacing) is some(dancer) { fail CaughtUp { dancer } }
  DanceFile { ..self, dancers, spacing, late }
}

pub fn DanceFile.with_name(self, dancer: Size, name: Str) -> DanceFile {
  names =
    List.filled_by(max(@names.size, dancer + 1), i => if i == dancer { name } else { @name(i) })
  DanceFile { ..self, names }
}

pub fn DanceFile.name(self, dancer: Int) -> Text { @names.get(dancer) else "" }

// Other dancers, who go the same way on the other side of the stage.
pub fn DanceFile.mirrored(self, ribbon: Ribbon) -> DanceFile {
  claim result.late.is_empty()

  DanceFile {
    ..self,
    ribbon,
    names: [],
    late: [],
    marks: @marks.map(mark => Mark { ..mark, spot: mark.spot.mirrored() }),
  }
}

// Marks are lettered from A, so that they aren't mistaken for counts.
pub fn letter(mark: Int) -> Text { "{Char(u8(65 + mark))}" }
