// How many dance in a file, and when and how they go.
import ../rules/dance_file { Count, DanceFile }
import ../rules/edits
import ../studio
import ./field { NumberField, refuse }

pub view FileSettings(index: Size) {
  live file = studio.piece.files[index]

  fn set(take changed: DanceFile) { studio.save(edits.with_file(studio.piece, index, changed)) }

  <div class="fields two-by-two">
    <NumberField
      label="Dancers"
      unit=""
      quantity={:dancers}
      number={@file.dancers}
      on.accept={set(DanceFile { ..@file, dancers: value })}
    />
    <NumberField
      label="Spacing"
      unit="counts apart"
      quantity={:spacing}
      number={@file.spacing}
      on.accept={set(DanceFile { ..@file, spacing: value })}
    />
    <NumberField
      label="Cue"
      unit="earliest count"
      quantity={:count}
      number={@file.cue}
      on.accept={set_cue(index, value)}
    />
    <NumberField
      label="Easy stride"
      unit="cm, if no pin is ahead"
      quantity={:stride}
      number={@file.easy_stride}
      on.accept={set(DanceFile { ..@file, easy_stride: value })}
    />
  </div>
}

fn set_cue(index: Size, cue: Count) {
  studio.save(
    edits.cue(studio.piece, index, cue) else return explain_cue(studio.piece.files[index])
  )
}

fn explain_cue(file: DanceFile) {
  ahead = file.marks.filter_map(it => it.pin).map(pin => (pin, "pin"))
    + file.holds.map(hold => (hold.from, "hold"))
  (count, first) = ahead.min_by(it => it.0) else panic("only a pin or a hold rules out a cue")
  refuse(
    "Cue: Enter a whole number from 1 to {count - 1}. The cue has to come before the file’s first {first}."
  )
}
