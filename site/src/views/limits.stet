// The limits that every offered delay keeps to, and the tempo.
import ../rules/dance_file { Stride }
import ../rules/piece { Limits, Piece, Tempo }
import ../studio
import ./field { Field }

// A tick is a hundredth of a count, so this has a tick as its last place.
type Counts = Decimal(2)
type GapCounts = Counts where 0.01 <= it <= 8, "Enter from 0.01 to 8 counts."

pub view LimitFields() {
  live gap: GapCounts = Counts.units(studio.piece.limits.gap)

  <div class="fields">
    <Field label="Least gap" unit="counts">
      <input inputmode="decimal" value={@gap} on.change={set_gap(value)}/>
    </Field>
    <Field label="Longest stride" unit="cm">
      <input inputmode="numeric" value={studio.piece.limits.stride} on.change={set_stride(value)}/>
    </Field>
    <Field label="Tempo" unit="bpm">
      <input inputmode="numeric" value={studio.piece.tempo} on.change={set_tempo(value)}/>
    </Field>
  </div>
}

fn set_gap(gap: GapCounts) {
  studio.save(Piece { ..studio.piece, limits: Limits { ..studio.piece.limits, gap: gap.units } })
}

fn set_stride(stride: Stride) {
  studio.save(Piece { ..studio.piece, limits: Limits { ..studio.piece.limits, stride } })
}

fn set_tempo(tempo: Tempo) { studio.save(Piece { ..studio.piece, tempo }) }
