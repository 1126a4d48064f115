// Says whether the piece as it stands keeps to the limits.
import icons { Icon }
import ../reasons
import ../rules/offers { Threading }
import ../rules/plan
import ../studio
import ../words
import ./closest_pass { ClosestPass, PassLine }

const most_listed = 3

live problems = if studio.has_draft { studio.timing_problems } else { studio.problems }

pub view Verdict() {
  live is_within_limits = @problems.is_empty()

  <div
    class="verdict"
    class.clash={not @is_within_limits}
    class.pending={@is_within_limits and studio.has_draft}
    role="status"
  >
    if studio.piece.files.is_empty() {
      <Icon name={icons.spline}/>
      <div><h2>"The stage is empty"</h2><p>"Draw a file of dancers on it to begin."</p></div>
    } else if @is_within_limits {
      <Icon name={if studio.has_draft { icons.circle_dashed } else { icons.circle_check }}/>
      <Good/>
    } else {
      <Icon name={icons.triangle_alert}/>
      <Bad/>
    }
  </div>
}

view Good() {
  most_zippers = studio.pattern.most_zippers()
  threading = Threading.of(studio.pattern.crossings, studio.walks)
  stride = words.stride(plan.longest_stride(studio.walks))

  <div>
    <h2>
      if most_zippers == 0 {
        "Nothing crosses yet"
      } else if threading.zippers == most_zippers {
        "Every crossing zips"
      } else if threading.zippers == 0 {
        "{if studio.has_draft { "Within the limits" } else { "Safe" }}, but not a zipper"
      } else {
        if studio.has_draft { "Zippers" } else { "Safe, with zippers" }
        " at {threading.zippers} of {most_zippers}"
      }
    </h2>
    if threading.gap is some(gap) { <p>"The tightest gap is {words.counts(gap)}."</p> }
    <p>"The longest stride is {stride}."</p>
    <ClosestPass/>
  </div>
}

view Bad() {
  <div>
    <h2>{@problems.size.with_noun("problem")} " to mend"</h2>
    for i, problem in @problems[..min(@problems.size, most_listed)] key i {
      if problem is :brush(brush) {
        <PassLine pass={brush}/>
      } else {
        <p>{reasons.problem(problem, studio.piece)}</p>
      }
    }
    if @problems.size < most_listed {
      <p class="hint">
        if @problems is [:brush(brush)] and brush.one.file == brush.other.file {
          "Leave more counts between dancers, or lengthen their strides."
        } else if @problems.any(problem => problem is not :too_long(..)) {
          "Delay a file’s entry, or change its curve."
        } else {
          "Shorten an easy stride, or leave more counts for a pin."
        }
      </p>
    }
  </div>
}
