import fields
import extra/data_table
import ../rules/workings { Report }

data ReportRow { position: Int, cells: List<Text> }
ReportRow is fields.Fields

// A column has its position for a field name.
pub view ReportTable(report: Report) {
  live rows = List.filled_by(report.rows.size + 1, position => {
    ReportRow { position, cells: report.rows.get(position) else report.totals }
  })

  live columns = List.filled_by(report.headings.size, at => {
    data_table.column("{at}", report.headings[at], numeric: at > 0, has_data: false)
  })

  live table = data_table.table(@rows, row => "{row.position}", @columns)

  <div class="report">
    <h3>{report.title}</h3>
    <data_table.Table table={@table} label={report.title} cards={false}>
      view cell(row, field) {
        text = row.cells.get(field.to_int() else return) else return
        if row.position == report.rows.size { <b class="total">{text}</b> } else { {text} }
      }
    </data_table.Table>
  </div>
}
