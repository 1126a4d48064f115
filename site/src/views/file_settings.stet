// How many dance in a file, and when and how they go.
import widgets/toasts
import ../rules/dance_file { Count, DanceFile }
import ../rules/edits
import ../studio
import ./field { Field }

pub view FileSettings(index: Size) {
  live file = studio.piece.files[index]

  fn set(take changed: DanceFile) { studio.save(edits.with_file(studio.piece, index, changed)) }

  <div class="fields two-by-two">
    <Field label="Dancers" unit="">
      <input
        inputmode="numeric"
        value={@file.dancers}
        on.change={set(DanceFile { ..@file, dancers: value })}
      />
    </Field>
    <Field label="Spacing" unit="counts apart">
      <input
        inputmode="numeric"
        value={@file.spacing}
        on.change={set(DanceFile { ..@file, spacing: value })}
      />
    </Field>
    <Field label="Cue" unit="earliest count">
      <input inputmode="numeric" value={@file.cue} on.change={set_cue(index, value)}/>
    </Field>
    <Field label="Easy stride" unit="cm, if no pin is ahead">
      <input
        inputmode="numeric"
        value={@file.easy_stride}
        on.change={set(DanceFile { ..@file, easy_stride: value })}
      />
    </Field>
  </div>
}

fn set_cue(index: Size, cue: Count) {
  studio.save(
    edits.cue(studio.piece, index, cue)
      else return toasts.show("The cue has to come before the file’s first pin.")
  )
}
