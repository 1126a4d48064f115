// A file's holds, and the form that adds one to it or to every file.
import fields
import icons { Icon }
import extra/data_table { column }
import ../playback
import ../rules/edits
import ../rules/holds { Hold, most_holds }
import ../rules/piece { ticks_per_count }
import ../studio
import ./field { Field, read }
import ./typing { NumberInput, Typing }

data Row { id: Int, index: Size }
pub Row is fields.Fields

live columns = [
  column("from", "From", has_data: false),
  column("counts", "Counts", has_data: false),
  column("until", "Until", has_data: false),
  column("picture", "Picture", has_data: false),
]

pub view HoldTable(file: Size) {
  // A hold that's moved past another takes its row's id along, so that the focus stays with it.
  var ids = List.filled_by(most_holds, index => Int(index))

  live own = studio.piece.files[file].holds
  live rows = List.filled_by(@own.size, index => Row { id: @ids[index], index })
  live table = data_table.table(@rows, row => "{row.id}", @columns)

  fn change(index: Size, hold: Hold) {
    changed = edits.change_hold(studio.piece, file, index, hold) catch why {
      return studio.refuse(why)
    }

    id = @ids.remove(index)
    @ids.insert(changed.files[file].holds.count(it => it.from < hold.from), id)
    studio.save(changed)
  }

  if not @rows.is_empty() {
    <data_table.Table table={@table} label="Holds" class="hold-table" cards={false}>
      view cell(row, field) {
        <Cell file={file} index={row.index} field={field} on.accept={change(row.index, value)}/>
      }
    </data_table.Table>
  }
  <NewHold file={file}/>
}

view Cell(file: Size, index: Size, field: Str, on.accept: Hold) {
  live from = "Hold {index + 1} from"
  live counts = "Hold {index + 1} for"

  fn read_row(from_typed: Str, counts_typed: Str) {
    on.accept(read_hold(@from, from_typed, @counts, counts_typed) else return)
  }

  hold = studio.piece.files.get(file)?.holds.get(index) else return

  match field {
    "from" => <NumberInput
      class="short"
      inputmode="numeric"
      aria-label={@from}
      saved="{hold.from}"
      on.enter={read_row(value, "{hold.counts}")}
    />
    "counts" => <NumberInput
      class="short"
      inputmode="numeric"
      aria-label={@counts}
      saved="{hold.counts}"
      on.enter={read_row("{hold.from}", value)}
    />
    "until" => "{hold.until()}"
    else => <div class="buttons">
      <ShowButton hold={hold} label="Show hold {index + 1} on the stage"/>
      // The second half of a double click would land on the next hold's button.
      <button
        class="ghost small icon"
        aria-label="Remove hold {index + 1}"
        data-tip="Remove this hold"
        on.click={
          if event.click_count <= 1 { studio.save(edits.remove_hold(studio.piece, file, index)) }
        }
      >
        <Icon name={icons.trash_2}/>
      </button>
    </div>
  }
}

// The picture is a tick into the hold, when anyone who exits on its first count has gone. The rows
// are far enough down the page that the stage may be out of sight.
fn show(hold: Hold) {
  playback.go_to(hold.from * ticks_per_count + 1)
  Window.scroll_into_view("theater")
}

view ShowButton(hold: Hold, label: Str) {
  if hold.from < playback.last_count {
    <button class="link" aria-label={label} data-tip="Show this on the stage" on.click={show(hold)}>
      "Show"
    </button>
  } else {
    <small class="muted">"All gone"</small>
  }
}

data HoldTexts { from: Text = "", counts: Text = "8" }

// It's read when it's sent, so that a number that's refused can't leave an older one to be added.
view NewHold(file: Size) {
  var at_rest = HoldTexts {}
  var typing = Typing<HoldTexts>()

  live shown = @typing.shown(@at_rest)

  fn send(to_all: Bool) {
    @at_rest = @typing.end(@at_rest)
    hold = read_hold("Hold from", @at_rest.from, "Hold for", @at_rest.counts) else return
    is_added = studio.attempt(() => {
      if to_all {
        edits.add_hold_to_all(studio.piece, hold)
      } else {
        edits.add_hold(studio.piece, file, hold)
      }
    })

    if is_added { @at_rest.from = "" }
  }

  <form on.submit={send(false)} on.keydown={@typing = @typing.after_key(event, @at_rest)}>
    <div class="fields">
      <Field label="Hold from" unit="count">
        <input
          inputmode="numeric"
          value={@shown.from}
          on.input={@typing.change(HoldTexts { ..@shown, from: value })}
        />
      </Field>
      <Field label="Hold for" unit="counts">
        <input
          inputmode="numeric"
          value={@shown.counts}
          on.input={@typing.change(HoldTexts { ..@shown, counts: value })}
        />
      </Field>
    </div>
    <div class="row">
      <button class="small"><Icon name={icons.plus}/>"Add a hold"</button>
      <button class="small" type="button" on.click={send(true)}>"Add to every file"</button>
    </div>
  </form>
}

// The hold that two fields give. If they give none, it says why.
fn read_hold(from_label: Str, from_typed: Str, counts_label: Str, counts_typed: Str) -> Hold? {
  from = try read(:count, from_label, from_typed)
  counts = try read(:hold, counts_label, counts_typed)
  edits.new_hold(from, counts) catch why {
    studio.refuse(why)
    none
  }
}
