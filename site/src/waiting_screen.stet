// The first screen ranks the households that have no interview yet.
import icons { Icon }
import extra/data_table
import ../../share/dates
import ../../share/fuel { quantity_text }
import ../../share/search { Search }
import ../../src/account
import ../../src/board { Board }
import ../../src/summary { Summary }
import ./booking { Suggestions }
import ./case_parts { HouseholdCell, LastUsefulCell }
import ./layout { Shell }
import ./trade_dialog { WithTrades, trade_opener }

view WaitingScreen() at "/" in Shell {
  live lists = await Server.board.get()
  live me = await Server.account.me()

  <title>"Waiting list"</title>
  <header>
    <hgroup>
      <h1>"Waiting list"</h1>
      <p>"{dates.day_text(@lists.today)}. Whoever will run out of fuel first is at the top."</p>
    </hgroup>
    <a class="button primary" href="/intake"><Icon name={icons.plus}/>"New case"</a>
  </header>
  <Totals lists={@lists}/>
  if @lists.open_slots == 0 and @me.is_supervisor {
    <p class="alert warning">
      <span>
        "Workers have no slots to offer. "<a href="/book">"Open some in the appointment book."</a>
      </span>
    </p>
  }
  <WithTrades>
    view content(opener) {
      if @lists.waiting.is_empty() {
        <p class="empty">"Nobody is waiting. When a household calls, press New case."</p>
      } else {
        <WaitingTable lists={@lists} is_supervisor={@me.is_supervisor} opener={opener}/>
      }
    }
  </WithTrades>
}

view Totals(lists: Board) {
  live unheated = lists.waiting.count(row => row.case.outlook.runs_out <= lists.today)

  <dl class="stats">
    <div>
      <dt>"Waiting"</dt>
      <dd>"{lists.waiting.size}"</dd>
      <dd class.danger={@unheated > 0}>"{@unheated} out of fuel by tonight"</dd>
    </div>
    <div>
      <dt>"Booked"</dt>
      <dd>"{lists.booked}"</dd>
      <dd class.warning={not lists.to_phone.is_empty()}>
        "{lists.to_phone.size} to phone about coming sooner"
      </dd>
    </div>
    <div>
      <dt>"Open slots"</dt>
      <dd>"{lists.open_slots}"</dd>
      <dd>"{lists.held_slots} more held for emergencies"</dd>
    </div>
  </dl>
}

view WaitingTable(lists: Board, is_supervisor: Bool, opener: trade_opener) {
  // The table's own search would only find a phone as it was punctuated.
  var search = ""
  live sought = Search(@search.words().list().map(word => Text(word)))
  live found = lists.waiting.filter(row => @sought.finds(row.case.household))

  // The order is the point of this list, so no column sorts it.
  live columns = [
    data_table.column("case.household.name", "Household", sortable: false, cell_class: "wrap"),
    data_table.column("case.outlook.runs_out", "Fuel runs out", sortable: false),
    data_table.column("case.outlook.last_useful", "Last useful date", sortable: false),
    data_table.column("offer", "Suggested", cell_class: "offer-cell", has_data: false),
  ]
  live table = data_table.table(@found, row => "{row.case.number}", @columns)

  <input
    type="search"
    aria-label="Find a name or phone"
    placeholder="Find a name or phone"
    autocomplete="off"
    value={edit @search}
  />
  <data_table.Table table={@table} label="Waiting list" empty="Nobody who is waiting matches that.">
    view cell(row, field) {
      match field {
        "case.household.name" => <div class="ranked">
          <span class="rank">"{row.rank}"</span><HouseholdCell case={row.case}/>
          if row.case.booking is some(slot) {
            <span class="badge warning">"Was due {dates.month_and_day(slot.at.day)}"</span>
          }
        </div>
        "case.outlook.runs_out" => <FuelCell case={row.case}/>
        "offer" => <Suggestions
          case={row.case}
          offer={row.offer}
          is_supervisor={is_supervisor}
          opener={opener}
        />
        else => <LastUsefulCell case={row.case} today={lists.today}/>
      }
    }
  </data_table.Table>
  <data_table.Footer table={@table}/>
}

view FuelCell(case: Summary) {
  live reading = case.reading

  <div class="two-lines">
    <span class="runs-out">{dates.day_text(case.outlook.runs_out)}</span>
    <small>
      "{@reading.fuel.label}, {quantity_text(@reading.left)} {@reading.fuel.unit} on {dates.month_and_day(@reading.read_on)}"
    </small>
  </div>
}
