// A table of bills with its totals, which households and helpers both have.
import icons
import locale
import extra/data_table { DataTable, FilterOption }
import ../../share/entry { Entry, Standing }
import ../../share/money { Usd }
import ../../src/ledger
import ./parts { Empty }
import ./shell { Shell }
import ./wording { dollars }

view BillsScreen() at "/bills" in Shell {
  live entries = await Server.ledger.spending()

  <title>"Bills"</title>
  <h1>"Bills"</h1>
  if @entries.is_empty() {
    <Empty icon={icons.receipt} heading="No bills yet">
      "Each visit that you join will be listed here."
    </Empty>
  } else {
    <dl class="stats">
      <Totals entries={@entries}/>
      <Total label="Saved by sharing" amount={@entries.sum(it => it.saved)}/>
    </dl>
    <LedgerTable entries={@entries} other_side="Helper"/>
  }
}

pub view Earnings(entries: List<Entry>) {
  <section class="stack">
    <h2>"Earnings"</h2>
    <dl class="stats"><Totals entries={entries}/></dl>
    <LedgerTable entries={entries} other_side="Household"/>
  </section>
}

view Totals(entries: List<Entry>) {
  for standing in Standing.all {
    <Total
      label={standing.label}
      amount={entries.filter(it => it.standing == standing).sum(it => it.total)}
    />
  }
}

view Total(label: Str, amount: Usd) { <div><dt>"{label} "</dt><dd>{dollars(amount)}</dd></div> }

view LedgerTable(entries: List<Entry>, other_side: Str) {
  live standings = Standing.all.map(it => FilterOption { value: it.name, label: it.label })
  live columns = [
    data_table.column("date", "Date"),
    data_table.column("who", other_side),
    data_table.column("jobs", "Jobs", cell_class: "wrap"),
    data_table.column("share", "Fee share"),
    data_table.column("total", "Total"),
    data_table.column("standing", "Status", options: @standings),
  ]
  live table = data_table.table(entries, it => it.id, @columns, default_sort: "-date")

  <DataTable table={@table} label="Bills">
    view cell(row, field) {
      match field {
        "date" => <a class="row-link" href="/visits/{row.visit_id}">
          {wording.on_one_line(locale.moment_date(row.date))}
        </a>
        "share" => "{dollars(row.share)}"
        "total" => "{dollars(row.total)}"
        "standing" => <span
          class="badge"
          class.warning={row.standing is :due}
          class.success={row.standing is :paid}
        >
          {row.standing.label}
        </span>
        else => "{@table.cell_text(row, field)}"
      }
    }
  </DataTable>
}
