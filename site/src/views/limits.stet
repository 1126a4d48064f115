// The limits that every offered delay keeps to, and the tempo.
import ../rules/dance_file { Stride }
import ../rules/piece { Gap, Limits, Piece, Tempo }
import ../studio
import ./field { NumberField }

pub view LimitFields() {
  live limits = studio.piece.limits

  <div class="fields">
    <NumberField
      label="Least gap"
      unit="counts"
      quantity={:gap}
      number={@limits.gap}
      on.accept={set_gap(value)}
    />
    <NumberField
      label="Longest stride"
      unit="cm"
      quantity={:stride}
      number={@limits.stride}
      on.accept={set_stride(value)}
    />
    <NumberField
      label="Tempo"
      unit="bpm"
      quantity={:tempo}
      number={studio.piece.tempo}
      on.accept={set_tempo(value)}
    />
  </div>
}

fn set_gap(gap: Gap) {
  studio.save(Piece { ..studio.piece, limits: Limits { ..studio.piece.limits, gap } })
}

fn set_stride(stride: Stride) {
  studio.save(Piece { ..studio.piece, limits: Limits { ..studio.piece.limits, stride } })
}

fn set_tempo(tempo: Tempo) { studio.save(Piece { ..studio.piece, tempo }) }
