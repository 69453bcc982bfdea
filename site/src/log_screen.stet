// A store's log, which is where a settled question can be found again.
import extra/data_table { DataTable, FilterOption, column }
import ../../share/hours { in_hours }
import ../../share/status { Status }
import ../../src/account
import ../../src/shop_log { Entry }
import ../../src/shops
import ./layout { Shell }
import ./parts { StatusBadge }
import ./put_off { PutOffButton }

view LogScreen(id: Text) at "/stores/{id}" in Shell {
  live me = await Server.account.me()
  live shop = await Server.shops.one(id)
  live entries = await Server.shop_log.entries(id)
  live statuses = Status.all.map(status => FilterOption { value: status.name, label: status.label })
  live columns = [
    column("number", "No.", also_shows: ["label"]),
    column("title", "Question", cell_class: "wrap", also_shows: ["place"]),
    column("status", "Status", options: @statuses),
    column("decision", "Decision", sortable: false, cell_class: "wrap"),
    column("rework", "Rework"),
  ]
  live table = data_table.table(@entries, entry => entry.id, @columns, default_sort: "-number")

  <title>{@shop.setup.name}</title>
  <header>
    <hgroup>
      <h1>{@shop.setup.name}</h1>
      <p>
        "{@entries.size.with_noun("question", "questions")}, and {in_hours(@entries.sum(entry => entry.rework))} of rework"
      </p>
    </hgroup>
    if @me.may_put_off { <PutOffButton shop={@shop}/> }
  </header>
  <DataTable table={@table} label="Questions" empty="Nobody has asked a question here yet.">
    view cell(entry, field) { <Cell entry={entry} field={field}/> }
  </DataTable>
}

view Cell(entry: Entry, field: Str) {
  match field {
    "number" => "{entry.label}"
    "title" => {
      <div class="two-lines">
        <a class="row-link" href="/questions/{entry.id}">{entry.title}</a>
        <small>{entry.place}</small>
      </div>
    }
    "status" => <StatusBadge status={entry.status}/>
    "decision" => <span class="decision">
      if entry.decision.is_empty() { "–" } else { {entry.decision} }
    </span>
    else => if entry.rework > 0 { <strong>{in_hours(entry.rework)}</strong> } else { "–" }
  }
}
