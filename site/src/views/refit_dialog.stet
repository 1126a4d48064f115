// Asks for another stage's size, and shows what the piece would be like on it.
import icons { Icon }
import widgets/dialog
import ../reasons
import ../rules/piece { Piece }
import ../rules/plan { Pattern }
import ../rules/quantities { Quantity, cm_per_tenth }
import ../rules/refit { Fit }
import ../rules/stage { Stage }
import ../studio
import ../words
import ./field { Field }
import ./miniature { Miniature }

const side = Quantity.side

pub view RefitButton() {
  var is_open = false

  <button aria-label="Refit the stage" on.click={@is_open = true}>
    <Icon name={icons.scaling}/><span class="wide-only">"Refit the stage"</span>
  </button>
  if @is_open { <RefitDialog on.close={@is_open = false}/> }
}

view RefitDialog(on.close) {
  var width = side.write(studio.piece.stage.width / cm_per_tenth)
  var depth = side.write(studio.piece.stage.depth / cm_per_tenth)
  var fit = Fit.scale

  live refitted = stage_of(@width, @depth).map(stage => refit.refit(studio.piece, stage, @fit))

  fn accept() {
    studio.save(copy @refitted else return)
    on.close()
  }

  <dialog.Dialog aria-label="Refit to another stage" on.close={on.close()}>
    <form on.submit={accept()}>
      <h2>"Refit to another stage"</h2>
      <div class="fields">
        <Field label="Width" unit="m">
          <input inputmode="decimal" required value={edit @width}/>
        </Field>
        <Field label="Depth" unit="m">
          <input inputmode="decimal" required value={edit @depth}/>
        </Field>
      </div>
      <fieldset aria-label="What happens to the pattern">
        for choice in Fit.all {
          <label>
            <input type="radio" name="fit" checked={@fit == choice} on.change={@fit = choice}/>
            {choice.label}
          </label>
        }
      </fieldset>
      if @refitted is some(piece) {
        <Preview piece={piece}/>
      } else {
        <div class="empty" role="status">
          if objection("Width", @width) is some(text) { <p>{text}</p> }
          if objection("Depth", @depth) is some(text) { <p>{text}</p> }
        </div>
      }
      <footer>
        <button type="button" on.click={on.close()}>"Cancel"</button>
        <button class="primary" disabled={@refitted is none}>"Refit"</button>
      </footer>
    </form>
  </dialog.Dialog>
}

fn stage_of(width: Str, depth: Str) -> Stage? {
  (across, up) = (side.read(width), side.read(depth)) catch _ { return none }
  Stage { width: across * cm_per_tenth, depth: up * cm_per_tenth }
}

fn objection(label: Str, typed: Str) -> Text? {
  _ = side.read(typed) catch why { return reasons.refusal(why, label, studio.piece) }
  none
}

view Preview(piece: Piece) {
  pattern = Pattern.of(piece)
  walks = pattern.walks(piece)
  problems = plan.problems(pattern.crossings, pattern.trails(), walks, piece.limits)
  (before, after) = (plan.longest_stride(studio.walks), plan.longest_stride(walks))

  <Miniature piece={piece} tracks={pattern.tracks} label="The pattern on the new stage"/>
  <p class="preview muted">
    "Pins and entries keep their counts. "
    "The longest stride would be {words.stride(after)}, and is now {words.stride(before)}. "
    if problems.is_empty() {
      "Everything would keep to the limits."
    } else {
      "There would be {problems.size.with_noun("problem")} to mend."
    }
    if problems is [:brush(brush)] {
      " On that stage, two dancers would brush, only {brush.distance} cm apart."
    }
  </p>
}
