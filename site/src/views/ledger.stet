// The working behind the estimate of length, with a row for each patch.
import fields
import extra/data_table
import widgets/dialog { Dialog }
import ../rules/cloth { Patch }
import ../rules/estimate
import ../rules/geometry { centimeter }
import ../rules/needle { Reading }
import ../rules/outcome { Outcome }
import ../words

pub data Entry {
  patch: Text,
  area: Int,
  needles: Int,
  crossings: Int,
  estimate: Int?,
  actual: Int?,
  counts: Text,
}

pub Entry is fields.Fields

fn entry_for(patch: Patch, readings: [Reading], ending: Outcome?) -> Entry {
  tally = estimate.tally(readings, patch)
  Entry {
    patch: patch.name(),
    area: patch.area() / (centimeter * centimeter),
    needles: tally.needles,
    crossings: tally.crossings,
    estimate: estimate.length_in(readings, patch),
    actual: ending.map(it => it.thread.length_in(patch)),
    counts: estimate.counts_in(readings, patch).map(count => "{count}").join(", "),
  }
}

fn columns_for(is_uncovered: Bool) -> List<data_table.Column> {
  var columns: List<data_table.Column> = [
    data_table.column("patch", "Patch"),
    data_table.column("area", "Area, cm²", numeric: true),
    data_table.column("needles", "Needles", numeric: true),
    data_table.column("crossings", "Crossings", numeric: true),
    data_table.column("estimate", "Estimate", numeric: true),
  ]
  if is_uncovered {
    columns.push(data_table.column("actual", "Really", numeric: true))
  }

  columns.push(data_table.column("counts", "Counts", sortable: false, cell_class: "counts"))
  columns
}

fn written(length: Int?) -> Text { length.map(words.exact_meters) else "unknown" }

pub view Ledger(readings: List<Reading>, ending: Outcome?, on.close) {
  live entries = cloth.patches.map(patch => entry_for(patch, readings, ending))
  live columns = columns_for(ending is not none)
  live table = data_table.table(@entries, entry => entry.patch, @columns)

  // In a short window, the table's focus would scroll the heading away.
  task start_at_top { Window.scroll("ledger", 0, 0) }

  <Dialog id="ledger" class="paper light" aria-label="Ledger" on.close={on.close()}>
    <h2>"Ledger"</h2>
    <p class="note">
      "A patch's estimate is π/2 × its area × its crossings per needle ÷ the needle's 6 cm. More needles make it surer, but they don't make it count for more."
    </p>
    <data_table.Table table={@table} label="Patches" class="ledger">
      view cell(entry, field) {
        match field {
          "estimate" => <span class.muted={entry.estimate is none}>{written(entry.estimate)}</span>
          "actual" => "{written(entry.actual)}"
          "counts" => <span>{entry.counts}</span>
          else => "{@table.cell_text(entry, field)}"
        }
      }
    </data_table.Table>
    <footer>
      <span id="total">
        if readings.is_empty() {
          "No patch is known yet."
        } else {
          "The known patches add up to {words.exact_meters(estimate.length(readings))}."
        }
      </span>
      <button on.click={on.close()}>"Close"</button>
    </footer>
  </Dialog>
}
