// One department's days, and every pledge that it has made.
import locale
import extra/data_table
import ../../share/days { in_days }
import ../../share/direction { isolated }
import ../../share/quarters { Quarter }
import ../../src/ledger { Entry }
import ./allowance { Allowance }
import ./layout { Shell }
import ./parts { StageBadge }
import ./withdraw_button { WithdrawButton }

view DepartmentScreen(id: Text) at "/departments/{id}" in Shell {
  live statement = await Server.ledger.statement(id)
  live standing = @statement.standing

  <title>{@standing.department.name}</title>
  <header>
    <hgroup>
      <h1>{@standing.department.name}</h1>
      <p>
        {@standing.quarter.title()}
        if not @standing.heads.is_empty() {
          " · Headed by {@standing.heads.map(isolated).join(" and ")}"
        }
      </p>
    </hgroup>
  </header>
  <Allowance standing={@standing}/>
  if not @statement.credits.is_empty() {
    <section id="credits">
      <h2>"Days given back from abandoned requests"</h2>
      <ul class="list">
        for credit in @statement.credits {
          <li>
            <div>
              <a href="/requests/{credit.request_id}">{credit.title}</a>
              <small>
                "{in_days(credit.days)} added to the allowance for {credit.quarter.title()}"
              </small>
            </div>
          </li>
        }
      </ul>
    </section>
  }
  <section>
    <h2>"Pledges"</h2>
    <PledgeTable entries={@statement.entries}/>
  </section>
}

view PledgeTable(entries: List<Entry>) {
  live columns = [
    data_table.column("title", "Request", cell_class: "wrap"),
    data_table.column("stage", "Stage"),
    data_table.column("made_at", "Pledged on"),
    data_table.column("author", "By"),
    data_table.column("stake.days", "Days"),
    data_table.Column {
      ..data_table.actions_column("Actions", width: 120),
      hidden: not entries.any(it => it.may_withdraw),
    },
  ]
  live table = data_table.table(entries, entry => entry.stake.id, @columns)

  <data_table.Table table={@table} label="Pledges" empty="This department has no pledges.">
    view cell(entry, field) {
      match field {
        "title" => <a href="/requests/{entry.request_id}">{entry.title}</a>
        "stage" => <StageBadge stage={entry.stage}/>
        "made_at" => "{pledged_on(entry)}"
        "actions" => <WithdrawButton entry={entry}/>
        else => "{@table.cell_text(entry, field)}"
      }
    }
  </data_table.Table>
  if @table.page_count > 1 { <data_table.Footer table={@table}/> }
}

// A moved pledge can be charged to an earlier quarter than its date's.
fn pledged_on(entry: Entry) -> Text {
  date = locale.moment_date(entry.made_at)
  if entry.quarter == Quarter.at(entry.made_at) {
    date
  } else {
    "{date}, from {entry.quarter.title()}"
  }
}
