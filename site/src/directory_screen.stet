// Every case, to search when a household calls back.
import calls
import icons { Icon }
import extra/data_table { FilterOption, Query }
import ../../src/directory { Listing }
import ./case_parts { PhoneLink }
import ./layout { Shell }

const standings: List<FilterOption> = [
  FilterOption { value: "waiting", label: "Waiting" },
  FilterOption { value: "booked", label: "Booked" },
  FilterOption { value: "closed", label: "Closed" },
]

view DirectoryScreen() at "/cases" in Shell {
  // The search isn't in the address, which would leave names in the browser's history.
  var query = Query {}
  live latest = Server.directory.search(@query)
  live found = calls.keep_previous(@latest)
  live columns = [
    data_table.column("household.name", "Household", cell_class: "wrap"),
    data_table.column("household.phone", "Phone", sortable: false),
    data_table.column("household.address", "Address", sortable: false, cell_class: "wrap"),
    data_table.column("standing", "Status", sortable: false, options: standings),
    data_table.column("number", "Case"),
  ]
  live table = data_table.table(
    @found.value?.rows,
    listing => "{listing.number}",
    @columns,
    @query,
    default_sort: "-number",
    server_total: @found.value?.total else 0,
    is_loading: @found.is_stale,
    on.query: @query = value,
  )

  <title>"Cases"</title>
  <header>
    <h1>"Cases"</h1>
    <a class="button primary" href="/intake"><Icon name={icons.plus}/>"New case"</a>
  </header>

  // The form is only here to tell the browser not to save what's in the table's search box.
  <form class="search-form" autocomplete="off" on.submit={}>
    <data_table.DataTable table={@table} label="Cases" empty="No case has been opened yet.">
      view cell(listing, field) {
        match field {
          "household.name" => <a class="name" href="/cases/{listing.number}">
            {listing.household.name}
          </a>
          "household.phone" => <PhoneLink phone={listing.household.phone}/>
          "standing" => <StandingCell listing={listing} label={@table.cell_text(listing, field)}/>
          else => "{@table.cell_text(listing, field)}"
        }
      }
    </data_table.DataTable>
  </form>
}

view StandingCell(listing: Listing, label: Str) {
  <span class="standing">
    <span
      class="badge"
      class.warning={listing.standing is :waiting}
      class.primary={listing.standing is :booked}
    >
      {label}
    </span>
    " "
    <small class="muted">{listing.detail}</small>
  </span>
}
