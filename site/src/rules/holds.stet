// A hold stops a whole file for a picture. Everyone lands on its first count, stands until its
// last, and lands her next step on the count after that.
import json { Json }
import ./dance_file { Count, Mark, latest_count }

pub const most_holds = 4
pub const longest_hold = 32

pub type Length = Int where 1 <= it <= longest_hold

pub data Hold is Json { from: Count, counts: Length } where from + counts <= latest_count

// Its last count.
pub fn Hold.until(self) -> Int { @from + @counts }

// Nobody lands a step on the counts that it covers, so none of them can have a pin.
pub fn Hold.covers(self, count: Int) -> Bool { @from < count <= @until() }

// Each hold begins after the leader's entry, and after the holds before it have ended.
pub spec fn come_in_order(holds: [Hold], entry: Int) -> Bool {
  every later, hold in holds {
    entry < hold.from
      and every earlier in 0..later { holds[earlier].from + holds[earlier].counts < hold.from }
  }
}

// A pin may be on a hold's first count, but on no other, up to and including its last.
pub spec fn spare(holds: [Hold], pin: Int) -> Bool {
  every hold in holds { pin <= hold.from or hold.from + hold.counts < pin }
}

pub spec fn fit(holds: [Hold], entry: Int, marks: [Mark]) -> Bool {
  holds.size <= most_holds and come_in_order(holds, entry) and every mark in marks {
    if mark.pin is some(pin) { spare(holds, pin) }
  }
}

pub type Clash =
  | too_many
  | too_early
  | overlap(earlier: Hold, later: Hold)
  | on_pin(hold: Hold, mark: Size)

// Why a file with that entry and those marks can't have the holds, if it can't.
pub fn clash(holds: [Hold], entry: Int, marks: [Mark]) -> Clash? {
  claim (result is none) == fit(holds, entry, marks)

  if holds.size > most_holds { return :too_many }
  for i, hold in holds {
    if hold.from <= entry { return :too_early }
    if holds[..i].first_where(it => hold.from <= it.until()) is some(earlier) {
      return :overlap(earlier, hold)
    }

    if marks.find_where(it => it.pin is some(pin) and hold.covers(pin)) is some(mark) {
      return :on_pin(hold, mark)
    }
  }

  none
}
