// Says whether the piece as it stands keeps to the limits.
import icons { Icon }
import ../reasons
import ../rules/offers { Threading }
import ../rules/plan
import ../studio
import ../words

const most_listed = 2

pub view Verdict() {
  <div class="verdict" class.clash={not studio.problems.is_empty()} role="status">
    if studio.piece.files.is_empty() {
      <Icon name={icons.spline}/>
      <div><h2>"The stage is empty"</h2><p>"Add a file of dancers to begin."</p></div>
    } else if studio.problems.is_empty() {
      <Icon name={icons.circle_check}/>
      <Good/>
    } else {
      <Icon name={icons.triangle_alert}/>
      <Bad/>
    }
  </div>
}

view Good() {
  crossings = studio.pattern.crossings
  threading = Threading.of(crossings, studio.walks)
  stride = words.stride(plan.longest_stride(studio.walks))

  <div>
    <h2>
      if crossings.is_empty() {
        "Nothing crosses yet"
      } else if threading.zippers == crossings.size {
        "Every crossing zips"
      } else if threading.zippers == 0 {
        "Safe, but not a zipper"
      } else {
        "Safe, with zippers at {threading.zippers} of {crossings.size}"
      }
    </h2>
    if threading.gap is some(gap) { <p>"The tightest gap is {words.counts(gap)}."</p> }
    <p>"The longest stride is {stride}."</p>
  </div>
}

view Bad() {
  problems = studio.problems

  <div>
    <h2>{problems.size.with_noun("problem")} " to mend"</h2>
    for i, problem in problems[..min(problems.size, most_listed)] key i {
      <p>{reasons.problem(problem, studio.piece)}</p>
    }
  </div>
}
