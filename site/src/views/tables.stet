// The marking list and the bundle drops, as they're shown on the screen.
import extra/data_table { DataTable, column }
import ../desk
import ../rules/lists
import ../screen

pub view MarkingList() {
  live columns = [
    column("tie", "Tie", numeric: true),
    column("feet", "Feet", numeric: true),
    column("condition", "Condition", filter: true),
    column("track", "Track", filter: true),
    column("reasons", "Part of", cell_class: "wrap"),
    column("bundle", "Bundle", numeric: true),
    column("note", "Note"),
  ]
  live table =
    data_table.table(lists.marks(desk.survey, desk.report), mark => "{mark.tie}", @columns)

  <DataTable table={@table} label="Marking list" empty="There are no ties to mark.">
    view cell(mark, field) {
      if field == "tie" { <TieLink number={mark.tie}/> } else { "{@table.cell_text(mark, field)}" }
    }
  </DataTable>
}

pub view DropList() {
  live columns = [
    column("bundle", "Bundle", numeric: true),
    column("tie", "Drop at tie", numeric: true),
    column("feet", "Feet", numeric: true),
    column("serves", "For marks on", sortable: false),
    column("used", "Ties used", numeric: true),
    column("spare", "Spare", numeric: true),
    column("carry", "Carry, feet", numeric: true),
  ]
  live table = data_table.table(
    lists.deliveries(desk.survey, desk.report),
    line => "{line.bundle}",
    @columns,
    is_paged: false,
  )

  <data_table.Table table={@table} label="Bundle drops" empty="No bundles are needed.">
    view cell(line, field) {
      if field == "tie" { <TieLink number={line.tie}/> } else { "{@table.cell_text(line, field)}" }
    }
  </data_table.Table>
}

view TieLink(number: Int) {
  <button class="link" aria-label="Show tie {number}" on.click={screen.show_tie(number - 1)}>
    "{number}"
  </button>
}
