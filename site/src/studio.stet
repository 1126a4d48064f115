// The piece that's open, the file that's chosen, and all that follows from them.
import storage
import ./examples
import ./rules/dance_file { Ribbon }
import ./rules/plan { Pattern }

live saved = storage.slot("piece", examples.swans())

pub live piece = @saved.value

pub live pattern = Pattern.of(@piece)
pub live walks = @pattern.walks(@piece)
pub live problems = plan.problems(@pattern.crossings, @walks, @piece.limits)

var chosen_ribbon: Ribbon? = none

// The chosen file's place in the piece. If that file has gone, the last one stands in.
pub live chosen: Size? = find_chosen()

fn find_chosen() -> Size? {
  if @chosen_ribbon is some(ribbon) and @piece.find(ribbon) is some(index) { return index }
  Size.of(@piece.files.size - 1)
}

pub fn choose(ribbon: Ribbon) { @chosen_ribbon = ribbon }

pub fn is_too_close(crossing: Int) -> Bool {
  @problems.any(problem => problem is :too_close(at, _) and at == crossing)
}
