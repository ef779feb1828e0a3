// The crashes in a log that has several traces.
import fields
import extra/data_table { Query }
import ../rules/crashes { Crash, first_rows, rows_at_first }
import ../rules/outline { short_call, short_kind }
import ./open_trace

// With more rows than this, only those in view are drawn.
const most_drawn = 2000

// `row` is a crash's position among those that are shown.
pub data Listing is fields.Fields { id: Text, row: Int }

live shown = if open_trace.shows_all {
  open_trace.all_crashes
} else {
  first_rows(open_trace.all_crashes, open_trace.place)
}

pub view CrashList() {
  live total = open_trace.all_crashes.size
  live listings = List.filled_by(@shown.size, row => Listing { id: "{@shown[row].first()}", row })
  live columns = [
    data_table.column("crash", "Root error", cell_class: "wrap", has_data: false),
    data_table.column("traces", "Traces", width: 76, numeric: true, has_data: false),
    data_table.column("line", "Line", width: 116, numeric: true, has_data: false),
    data_table.column("fix", "Best fix", width: 180, cell_class: "wrap", has_data: false),
  ]
  live table = data_table.table(
    @listings,
    listing => listing.id,
    @columns,
    Query { page_size: most_drawn },
    is_paged: @shown.size <= most_drawn,
  )

  // The whole list scrolls, so the open row could be moved out of view.
  task follow_open_row {
    restart on open_trace.all_crashes

    if open_trace.shows_all and open_trace.crash is some(crash) {
      await next_draw()
      if @shown.size <= most_drawn {
        Window.scroll_into_view("crash-{crash.first()}")
      } else {
        Window.reveal_row("crash-rows", "{crash.first()}")
      }
    }
  }

  <section class="panel crashes" class.long={open_trace.shows_all} aria-labelledby="crashes">
    <h2 id="crashes" aria-live="polite">
      "{@total.with_noun("crash", "crashes")} in {open_trace.pasted.entries.size.with_commas()} traces"
    </h2>
    <data_table.Table table={@table} label="Crashes" id="crash-rows" class="rows">
      view cell(listing, field) {
        if @shown.get(listing.row) is some(crash) { <Cell crash={crash} field={field}/> }
      }
    </data_table.Table>
    if open_trace.shows_all or @shown.size < @total {
      <button class="small" on.click={open_trace.toggle_all()}>
        if open_trace.shows_all {
          "Show only the first {rows_at_first}"
        } else {
          "Show {(@total - @shown.size).with_commas()} more"
        }
      </button>
    }
  </section>
}

view Cell(crash: Crash, field: Str) {
  entry = open_trace.pasted.entries.get(crash.first()) else return

  match field {
    "crash" => <button
      id="crash-{crash.first()}"
      class="plain row-link"
      aria-current={if crash.traces.has(open_trace.place) { "true" }}
      on.click={open_trace.open(crash)}
    >
      <span class="mono">
        <strong class="kind">{short_kind(crash.telling.failure)}</strong>
        if crash.telling.calls.first() is some(call) {
          " " <span class="call">{short_call(call)}</span>
        }
      </span>
      <span class="said">{entry.reading.trace.causes[0].message}</span>
    </button>
    "traces" => <span class="times">{crash.traces.size.with_commas()}</span>
    "line" => <span class="start">{entry.line.with_commas()}</span>
    else => match crash.outcome {
      :fix(id, title, score) => <span class="best">
        <b class="outcome">"{id} at {score}"</b><small class="wide-only">{title}</small>
      </span>
      :no_write_up => <span class="outcome">"No write-up"</span>
      :all_noise => <span class="outcome muted">"All noise"</span>
    }
  }
}
