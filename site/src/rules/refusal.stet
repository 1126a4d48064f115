// Why a change to a piece is refused. Whatever refuses a change fails with one of these, and
// `reasons.refusal` has the sentence for each.
import ./dance_file { Count, Deadline }
import ./holds { Clash, Hold }
import ./quantities { Quantity }

// A pin that's out of order has to come `after` one count, and `before` any pin that follows it. A
// `dancer` is caught up if she'd no longer enter before the one behind her, and then any number
// from `least` to `most` would do.
pub type Refusal =
  | out_of_range(Quantity)
  | too_many_marks
  | too_few_marks
  | pin_in_hold(Hold)
  | pin_out_of_order(mark: Size, after: Int, before: Count?)
  | pin_too_late
  | cue_too_late(Deadline)
  | hold_ends_too_late(until: Int)
  | hold_clashes(file: Size, clash: Clash)
  | caught_up(file: Size, dancer: Int, quantity: Quantity, least: Int, most: Int)
