// A dancer may come in late. She takes her leader's steps that many counts later than she would
// have, and nobody else's counts move. So she can only be as late as leaves her ahead of the next.
import ./dance_file { Dancers, Spacing }

pub const most_late = 8

pub type Late = Int where 0 <= it <= most_late

// A file's list goes by place, from the leader, who is dancer 0. Anyone past its end is on time.
pub fn late_by(late: [Late], dancer: Int) -> Late { late.get(dancer) else 0 }

// Each dancer is at least a step behind the one before.
pub spec fn keep_order(late: [Late], dancers: Int, spacing: Int) -> Bool {
  every behind in 1..dancers { late_by(late, behind - 1) < spacing + late_by(late, behind) }
}

// The first dancer who wouldn't enter before the one behind her.
pub fn first_caught_up(late: [Late], dancers: Dancers, spacing: Spacing) -> Int? {
  claim (result is none) == keep_order(late, dancers, spacing)
  claim if result is some(ahead) {
    0 <= ahead < dancers - 1 and late_by(late, ahead) >= spacing + late_by(late, ahead + 1)
  }

  for ahead, counts in late {
    if ahead + 1 < dancers and counts >= spacing + late_by(late, ahead + 1) { return ahead }
  }

  none
}

// So each is at least a step behind everyone who's ahead of her.
pub proof fn all_keep_order(late: [Late], dancers: Int, spacing: Int, ahead: Int, behind: Int) {
  require keep_order(late, dancers, spacing) and 0 <= ahead < behind < dancers
  claim ahead * spacing + late_by(late, ahead) < behind * spacing + late_by(late, behind)

  if ahead < behind - 1 { all_keep_order(late, dancers, spacing, ahead, behind - 1) }
}

// The list for the first few dancers. It stops at the last who's late, so that setting everyone
// back to 0 gives the piece as it was.
pub fn of_first(dancers: Size, late: [Late]) -> List<Late> {
  claim result.size <= dancers
  claim every dancer in 0..dancers { late_by(result, dancer) == late_by(late, dancer) }

  last = late[..min(dancers, late.size)].find_last_where(counts => counts > 0) else return []
  late[..last + 1]
}
