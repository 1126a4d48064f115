// How many dance in a file, and when and how they go.
import ../rules/dance_file { CaughtUp, Count, DanceFile }
import ../rules/edits
import ../rules/lateness { late_by }
import ../rules/quantities { Quantity }
import ../studio
import ./field { NumberField, refuse }

pub view FileSettings(index: Size) {
  live file = studio.piece.files[index]

  <div class="fields two-by-two">
    <NumberField
      label="Dancers"
      unit=""
      quantity={:dancers}
      number={@file.dancers}
      on.accept={set_in_order(index, "Dancers", :dancers, value, n => @file.with_dancers(n))}
    />
    <NumberField
      label="Spacing"
      unit="counts apart"
      quantity={:spacing}
      number={@file.spacing}
      on.accept={set_in_order(index, "Spacing", :spacing, value, n => @file.with_spacing(n))}
    />
    <NumberField
      label="Cue"
      unit="earliest count"
      quantity={:count}
      number={@file.cue}
      on.accept={set_cue(index, value)}
    />
    <NumberField
      label="Easy stride"
      unit="cm, if no pin is ahead"
      quantity={:stride}
      number={@file.easy_stride}
      on.accept={set(index, DanceFile { ..@file, easy_stride: value })}
    />
  </div>
}

pub view LateEntries(index: Size) {
  live dancers = studio.piece.files[index].dancers

  if @dancers > 1 {
    <section>
      <h2>"Late entries " <small>"nobody else’s counts move"</small></h2>
      <div class="late-entries">
        for dancer in 1..@dancers { <LateField index={index} dancer={dancer}/> }
      </div>
    </section>
  }
}

view LateField(index: Size, dancer: Size) {
  file = studio.piece.files.get(index) else return
  (label, counts) = ("{file.ribbon.label} {dancer + 1} late by", late_by(file.late, dancer))

  <div class="ribbon-{file.ribbon.name}" class.late={counts > 0}>
    <NumberField
      label={label}
      unit={if counts == 1 { "count" } else { "counts" }}
      quantity={:late}
      number={counts}
      on.accept={set_in_order(
        index,
        label,
        :late,
        value,
        n => studio.piece.files[index].with_late(dancer, n),
      )}
    />
  </div>
}

fn set(index: Size, take changed: DanceFile) {
  studio.save(edits.with_file(studio.piece, index, changed))
}

// Saves the file that a number gives. If that would cost a dancer her place, it says so, and which
// numbers wouldn't.
fn set_in_order(
  index: Size,
  label: Str,
  quantity: Quantity,
  number: Int,
  file_with: fn(Int) -> DanceFile fails CaughtUp,
) {
  changed = file_with(number) catch caught_up {
    var allowed = List<Int>()
    for other in quantity.least..=quantity.most {
      _ = file_with(other) catch _ { continue }
      allowed.push(other)
    }

    (name, place) = (studio.piece.files[index].ribbon.label, caught_up.dancer + 1)
    range = "from {allowed[0]} to {allowed[allowed.size - 1]}{quantity.unit}"
    return refuse(
      "{label}: Enter a whole number {range}. Dancers keep their order, so {name} {place} has to enter before {name} {place + 1}, even when she’s late."
    )
  }

  set(index, changed)
}

fn set_cue(index: Size, cue: Count) {
  studio.save(
    edits.cue(studio.piece, index, cue) else return explain_cue(studio.piece.files[index])
  )
}

fn explain_cue(file: DanceFile) {
  ahead = file.marks.filter_map(it => it.pin).map(pin => (pin, "pin"))
    + file.holds.map(hold => (hold.from, "hold"))
  (count, first) = ahead.min_by(it => it.0) else panic("only a pin or a hold rules out a cue")
  refuse(
    "Cue: Enter a whole number from 1 to {count - 1}. The cue has to come before the file’s first {first}."
  )
}
