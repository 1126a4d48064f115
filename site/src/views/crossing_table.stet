// Every crossing, with the order in which the dancers go through it.
import fields
import extra/data_table { column }
import ../playback
import ../reasons
import ../rules/plan
import ../rules/zipper
import ../studio
import ../words
import ./teeth { Teeth }

// This is the table's own default. A footer is only needed for a tangle with more crossings.
const rows_on_a_page = 25

data Row { index: Int }
pub Row is fields.Fields

live columns = [
  column("crossing", "Crossing", has_data: false),
  column("order", "Who goes through, in order", cell_class: "teeth", has_data: false),
  column("gap", "Tightest gap", numeric: true, has_data: false),
]

pub view CrossingTable() {
  live rows = List.filled_by(studio.pattern.crossings.size, index => Row { index })
  live table = data_table.table(@rows, row => "{row.index}", @columns)

  <section class="crossings" aria-label="Crossings">
    <data_table.Table
      table={@table}
      label="Crossings"
      empty="No curves cross. Pull one over another, or add a mirror image."
    >
      view cell(row, field) {
        match field {
          "crossing" => <Name index={row.index}/>
          "order" => <Order index={row.index}/>
          else => <Gap index={row.index}/>
        }
      }
    </data_table.Table>
    if @rows.size > rows_on_a_page { <data_table.Footer table={@table}/> }
  </section>
}

view Name(index: Int) {
  crossing = studio.pattern.crossings.get(index) else return
  turns = plan.turns_at(crossing, studio.walks)
  (from, to) = (turns[0].time, zipper.end_of(turns))

  <div class="two-lines">
    <b>"{index + 1} · {reasons.files_at(crossing, studio.piece)}"</b>
    <button
      class="link"
      data-tip="Show this on the stage"
      on.click={playback.go_to((from + to) / 2)}
    >
      "Counts {words.count(from)} to {words.count(to)}"
    </button>
  </div>
}

view Order(index: Int) {
  crossing = studio.pattern.crossings.get(index) else return

  <Teeth
    turns={plan.turns_at(crossing, studio.walks)}
    first={studio.piece.files[crossing.first].ribbon}
    second={studio.piece.files[crossing.second].ribbon}
    gap={studio.piece.limits.gap}
  />
}

view Gap(index: Int) {
  crossing = studio.pattern.crossings.get(index) else return
  gap = plan.gap_at(crossing, studio.walks)

  <div class="two-lines gap">
    <b>{gap.map(ticks => words.counts(ticks)) else "Nobody to meet"}</b>
    if studio.is_too_close(index) {
      <small class="danger">"Too close"</small>
    } else {
      <small>{zipper.weave(crossing, plan.turns_at(crossing, studio.walks)).label}</small>
    }
  </div>
}
