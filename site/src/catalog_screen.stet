// A table of all the requests, including those that have left the board.
import locale
import extra/data_table { DataTable, FilterOption }
import ../../src/catalog
import ../../src/records { Stage }
import ./layout { Shell }
import ./parts { DepartmentTag, describe_stage, StageBadge }

view CatalogScreen() at "/requests/all" in Shell {
  live listings = await Server.catalog.all()
  live stages =
    Stage.all.map(stage => FilterOption { value: stage.name, label: describe_stage(stage) })
  live columns = [
    data_table.column("title", "Request", cell_class: "wrap"),
    data_table.column("department.name", "Department", filter: true),
    data_table.column("stage", "Stage", options: @stages),
    data_table.column("posted_at", "Posted"),
    data_table.column("price", "Days"),
  ]
  live table = data_table.table(@listings, listing => listing.id, @columns)

  <title>"All requests"</title>
  <header>
    <hgroup>
      <h1>"All requests"</h1>
      <p>
        "Everything that has been asked for, whether it was built, closed, merged, abandoned or is still to come."
      </p>
    </hgroup>
  </header>
  <DataTable table={@table} label="Requests" empty="Nobody has posted a request yet.">
    view cell(listing, field) {
      match field {
        "title" => <a class="row-link" href="/requests/{listing.id}">{listing.title}</a>
        "department.name" => <DepartmentTag department={listing.department}/>
        "stage" => <StageBadge stage={listing.stage}/>
        "posted_at" => "{locale.moment_date(listing.posted_at)}"
        else => "{@table.cell_text(listing, field)}"
      }
    }
  </DataTable>
}
