// The booked households whose fuel won't last until their interview and a delivery.
import calls
import extra/data_table
import widgets/menus
import widgets/relative_time { RelativeTime }
import ../../share/dates
import ../../share/outcomes { CallResult }
import ../../src/account
import ../../src/board { Board, Row }
import ../../src/history { Situation }
import ./booking { Suggestions }
import ./case_parts { HouseholdCell, LastUsefulCell }
import ./layout { Shell }
import ./slot_badges { Timeliness }
import ./trade_dialog { WithTrades, trade_opener }

view PhoneScreen() at "/phone" in Shell {
  live lists = await Server.board.get()
  live me = await Server.account.me()

  <title>"To phone"</title>
  <header>
    <hgroup>
      <h1>"To phone"</h1>
      <p>
        "These households are booked for after their last useful date. Ask them to come sooner."
      </p>
    </hgroup>
  </header>
  <WithTrades>
    view content(opener) {
      if @lists.to_phone.is_empty() {
        <p class="empty">
          "Nobody needs to come sooner. Colder weather or a new reading can change that."
        </p>
      } else {
        <PhoneTable lists={@lists} is_supervisor={@me.is_supervisor} opener={opener}/>
      }
    }
  </WithTrades>
}

view PhoneTable(lists: Board, is_supervisor: Bool, opener: trade_opener) {
  live columns = [
    data_table.column("case.household.name", "Household", sortable: false, cell_class: "wrap"),
    data_table.column("last_useful", "Last useful date", has_data: false),
    data_table.column("booking", "Booked for", has_data: false),
    data_table.column("offer", "Could come", cell_class: "offer-cell", has_data: false),
    data_table.column("last_call", "Last call", has_data: false),
  ]
  live table = data_table.table(lists.to_phone, row => "{row.case.number}", @columns)

  <data_table.Table table={@table} label="Households to phone">
    view cell(row, field) {
      match field {
        "last_useful" => <LastUsefulCell case={row.case} today={lists.today}/>
        "booking" => <BookingCell row={row}/>
        "offer" if row.last_call?.outcome == :declined => <span class="muted">
          "Keeping their time"
        </span>
        "offer" => <Suggestions
          case={row.case}
          offer={row.offer}
          is_supervisor={is_supervisor}
          nothing="Nothing sooner is left"
          opener={opener}
        />
        "last_call" => <CallCell row={row}/>
        else => <HouseholdCell case={row.case}/>
      }
    }
  </data_table.Table>
  if @table.page_count > 1 { <data_table.Footer table={@table}/> }
}

view BookingCell(row: Row) {
  slot = row.case.booking else return

  <div class="two-lines booked-for">
    <span>{dates.day_text(slot.at.day)}</span>
    <Timeliness case={row.case} slot={slot}/>
  </div>
}

view CallCell(row: Row) {
  live decision = calls.deciding_on(Situation {
    booking: row.case.booking,
    last_useful: row.case.outlook.last_useful,
  })

  <div class="two-lines last-call">
    <menus.Menu class="small" aria-label="Record a call to {row.case.household.name}">
      view label() { {row.last_call?.outcome.label else "Record a call"} }
      for outcome in CallResult.all {
        <menus.MenuItem
          on.click={await Server.history.add_call(row.case.number, @decision.seen, outcome)}
        >
          {outcome.label}
        </menus.MenuItem>
      }
    </menus.Menu>
    if row.last_call is some(call) {
      <small>"{call.author}, "<RelativeTime at={call.at} is_past={true}/></small>
    }
  </div>
}
