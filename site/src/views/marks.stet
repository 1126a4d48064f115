// A file's marks, with the leader's count at each and the stride that takes her there.
import fields
import extra/data_table { column }
import ../rules/cards
import ../rules/dance_file { letter }
import ../studio
import ../words
import ./pins { PinField }

data Row { mark: Int, place: Text, stride: Int }
pub Row is fields.Fields

live columns = [
  column("mark", "Mark", sortable: false, has_data: false),
  column("count", "Count", has_data: false),
  column("stride", "Stride", sortable: false),
]

pub view Marks(index: Size) {
  live table = data_table.table(rows(index), row => "{row.mark}", @columns)

  <data_table.Table table={@table} label="Marks" class="marks" cards={false}>
    view cell(row, field) {
      match field {
        "mark" => { <b>{letter(row.mark)}</b> " {row.place}" }
        "count" if row.mark == 0 => "Enters on {studio.piece.files[index].entry()}"
        "count" => <PinField file={index} mark={row.mark} label="Count at {letter(row.mark)}"/>
        else => if row.mark > 0 {
          <span class.danger={studio.piece.limits.is_too_long(row.stride)}>
            {words.stride(row.stride)}
          </span>
        }
      }
    }
  </data_table.Table>
}

fn rows(index: Size) -> List<Row> {
  marks = studio.piece.files[index].marks
  along = studio.pattern.tracks[index].marks_along
  List.filled_by(marks.size, mark => {
    stride = cards.stride_to(mark, marks, along, studio.walks[index])
    Row { mark, place: words.spot(marks[mark].spot), stride }
  })
}
