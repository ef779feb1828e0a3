import fields
import extra/data_table { DataTable, Query }
import ../rules/notebook
import ../rules/outline { short_kind }
import ../rules/write_up { Case }
import ../write_ups
import ./transfer { TransferButtons }

pub data Listing is fields.Fields {
  id: Text,
  title: Text,
  tool: Text,
  versions: Text,
  failure: Text,
}

fn listing(case: Case) -> Listing {
  Listing {
    id: case.id,
    title: case.title(),
    tool: case.tool(),
    versions: case.versions().join(", "),
    failure: short_kind(case.chain.failure),
  }
}

// If it's given a tool, it starts with just that tool's write-ups.
pub view LibraryScreen(tool: Text?) {
  var query = if tool is some(name) { Query {}.with_filter("tool", name, true) } else { Query {} }
  live own_first = write_ups.all.cases.sorted_by(case => notebook.number_of(case.id) is none)
  live columns = [
    data_table.column("title", "Write-up", cell_class: "wrap"),
    data_table.column("failure", "Root error", cell_class: "mono"),
    data_table.column("tool", "Tool", filter: true),
    data_table.column("versions", "Versions", sortable: false),
    data_table.column("id", "Id"),
  ]
  live table = data_table.table(
    @own_first.map(listing),
    row => row.id,
    @columns,
    @query,
    on.query: @query = value,
  )

  <title>"Library · Known Error Search"</title>
  <header class="row">
    <hgroup>
      <h1>"Library"</h1>
      <p>"The bank, its tools and the write-ups that come with this page are all made up."</p>
    </hgroup>
    <TransferButtons/>
  </header>
  <section class="panel">
    <DataTable table={@table} label="Write-ups">
      view cell(row, field) {
        match field {
          "title" => <a class="row-link" href="?case={row.id}">{row.title}</a>
          else => "{@table.cell_text(row, field)}"
        }
      }
    </DataTable>
  </section>
}
