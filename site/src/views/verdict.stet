// Says whether the piece as it stands keeps to the limits.
import icons { Icon }
import ../reasons
import ../rules/offers { Threading }
import ../rules/plan
import ../studio
import ../words
import ./closest_pass { ClosestPass }

const most_listed = 3

pub view Verdict() {
  live is_within_limits = studio.problems.is_empty()

  <div
    class="verdict"
    class.clash={not @is_within_limits}
    class.tight={@is_within_limits and closest_pass.is_tight}
    class.pending={@is_within_limits and not closest_pass.is_known}
    role="status"
  >
    if studio.piece.files.is_empty() {
      <Icon name={icons.spline}/>
      <div><h2>"The stage is empty"</h2><p>"Draw a file of dancers on it to begin."</p></div>
    } else if @is_within_limits {
      if closest_pass.is_tight {
        <Icon name={icons.triangle_alert}/>
      } else {
        <Icon name={if closest_pass.is_known { icons.circle_check } else { icons.circle_dashed }}/>
      }
      <Good/>
    } else {
      <Icon name={icons.triangle_alert}/>
      <Bad/>
    }
  </div>
}

view Good() {
  most_zippers = studio.pattern.most_zippers()
  threading = Threading.of(studio.pattern.crossings, studio.walks)
  stride = words.stride(plan.longest_stride(studio.walks))

  <div>
    <h2>
      if closest_pass.is_tight {
        "Within the limits, but tight"
      } else if most_zippers == 0 {
        "Nothing crosses yet"
      } else if threading.zippers == most_zippers {
        "Every crossing zips"
      } else if threading.zippers == 0 {
        "{if closest_pass.is_known { "Safe" } else { "Within the limits" }}, but not a zipper"
      } else {
        if closest_pass.is_known { "Safe, with zippers" } else { "Zippers" }
        " at {threading.zippers} of {most_zippers}"
      }
    </h2>
    if threading.gap is some(gap) { <p>"The tightest gap is {words.counts(gap)}."</p> }
    <p>"The longest stride is {stride}."</p>
    <ClosestPass/>
  </div>
}

view Bad() {
  problems = studio.problems

  <div>
    <h2>{problems.size.with_noun("problem")} " to mend"</h2>
    for i, problem in problems[..min(problems.size, most_listed)] key i {
      <p>{reasons.problem(problem, studio.piece)}</p>
    }
    if problems.size < most_listed {
      <p class="hint">
        if problems.any(problem => problem is :too_close(..)) {
          "Delay a file’s entry, or change its curve."
        } else {
          "Shorten an easy stride, or leave more counts for a pin."
        }
      </p>
    }
  </div>
}
