// What has become of each issue's mail. For anyone but an editor, the query is refused.
import extra/data_table { DataTable }
import ../../src/circulation
import ./layout { Shell }

view MailScreen() at "/desk/mail" in Shell {
  live reports = await Server.circulation.reports()
  live columns = [
    data_table.column("title", "Issue", sortable: false, also_shows: ["number"]),
    data_table.column("sent", "Sent", numeric: true),
    data_table.column("waiting", "Waiting", numeric: true),
    data_table.column("failed", "Failed", numeric: true),
    data_table.column("dropped", "Dropped", numeric: true),
  ]
  live table = data_table.table(@reports, report => "{report.number}", @columns)

  <title>"Mailed issues · The Follow-Up"</title>
  <header>
    <hgroup>
      <h1>"Mailed issues"</h1>
      <p>
        "A mail fails if it's refused for good, or can't be sent for three days. It's dropped if its reader stops it first."
      </p>
    </hgroup>
    <a class="button" href="/desk">"Back to the desk"</a>
  </header>
  if @reports.is_empty() {
    <p class="empty">"No issue has been mailed yet."</p>
  } else {
    <DataTable table={@table} label="Mailed issues">
      view cell(report, field) {
        match field {
          "title" => <a href="/issues/{report.number}">"No. {report.number}: {report.title}"</a>
          else => "{@table.cell_text(report, field)}"
        }
      }
    </DataTable>
  }
}
