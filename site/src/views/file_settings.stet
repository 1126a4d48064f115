// How many dance in a file, and when and how they go.
import ../rules/dance_file { DanceFile, Stride }
import ../rules/edits
import ../rules/lateness { late_by }
import ../rules/piece { Piece }
import ../rules/refusal { Refusal }
import ../studio
import ./field { NumberField }

pub view FileSettings(index: Size) {
  live file = studio.piece.files[index]

  <div class="fields two-by-two">
    <NumberField
      label="Dancers"
      unit=""
      quantity={:dancers}
      number={@file.dancers}
      on.accept={set("Dancers", () => edits.dancers(studio.piece, index, value))}
    />
    <NumberField
      label="Spacing"
      unit="counts apart"
      quantity={:spacing}
      number={@file.spacing}
      on.accept={set("Spacing", () => edits.spacing(studio.piece, index, value))}
    />
    <NumberField
      label="Cue"
      unit="earliest count"
      quantity={:count}
      number={@file.cue}
      on.accept={set("Cue", () => edits.cue(studio.piece, index, value))}
    />
    <NumberField
      label="Easy stride"
      unit="cm, if no pin is ahead"
      quantity={:stride}
      number={@file.easy_stride}
      on.accept={set_easy_stride(index, value)}
    />
  </div>
}

pub view LateEntries(index: Size) {
  live dancers = studio.piece.files[index].dancers

  if @dancers > 1 {
    <section>
      <h2>"Late entries " <small>"nobody else’s counts move"</small></h2>
      <div class="late-entries">
        for dancer in 1..@dancers { <LateField index={index} dancer={dancer}/> }
      </div>
    </section>
  }
}

view LateField(index: Size, dancer: Size) {
  file = studio.piece.files.get(index) else return
  (label, counts) = ("{file.ribbon.label} {dancer + 1} late by", late_by(file.late, dancer))

  <div class="ribbon-{file.ribbon.name}" class.late={counts > 0}>
    <NumberField
      label={label}
      unit={if counts == 1 { "count" } else { "counts" }}
      quantity={:late}
      number={counts}
      on.accept={set(label, () => edits.late(studio.piece, index, dancer, value))}
    />
  </div>
}

fn set(label: Str, change: fn() -> Piece fails Refusal) { _ = studio.attempt(change, field: label) }

fn set_easy_stride(index: Size, easy_stride: Stride) {
  changed = DanceFile { ..studio.piece.files[index], easy_stride }
  studio.save(edits.with_file(studio.piece, index, changed))
}
