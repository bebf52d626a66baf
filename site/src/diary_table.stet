// One day's slots, with what can be done to each.
import calls
import extra/data_table
import ../../share/dates
import ../../src/bookings
import ../../src/closing
import ../../src/diary { DiaryPage, Line }
import ../../src/summary { Summary }
import ./case_parts { HouseholdCell }
import ./slot_badges { EmergencyBadge, Timeliness }
import ./slot_controls { FreeSlotButtons }

pub view DiaryTable(page: DiaryPage, is_supervisor: Bool) {
  live columns = [
    data_table.column("time", "Time", width: 120, has_data: false),
    data_table.column("household", "Household", cell_class: "wrap", has_data: false),
    data_table.column("status", "Status", has_data: false),
    data_table.actions_column("Changes", width: 220),
  ]
  live table = data_table.table(page.lines, line => line.slot.id, @columns, is_paged: false)

  <data_table.Table table={@table} label="Slots">
    view cell(line, field) {
      match field {
        "time" => <div class="two-lines">
          <span class="start">{dates.time_text(line.slot.at.start)}</span>
          <small>"Desk {line.slot.at.desk}"</small>
        </div>
        "household" => if line.case is some(case) { <HouseholdCell case={case}/> }
        "status" => <StatusCell line={line}/>
        else => <div class="row slot-actions screen-only">
          if is_supervisor and line.status is :open | :held { <FreeSlotButtons slot={line.slot}/> }
          if line.status is :booked and line.has_begun and line.case is some(case) {
            <Attendance key={case.number} case={case}/>
          }
        </div>
      }
    }
  </data_table.Table>
}

view StatusCell(line: Line) {
  <div class="row slot-status">
    match line.status {
      :open => <span class="muted">"Open"</span>
      :held => <span class="muted">"Held"</span>
      :unused => <span class="muted">"Not used"</span>
      :booked => <span class="badge primary">"Booked"</span>
      :attended => <span class="badge success">"Interviewed"</span>
      :missed => <span class="badge danger">"Missed"</span>
    }
    if line.slot.is_held { <EmergencyBadge/> }
    if line.status is :booked and line.case is some(case) {
      <Timeliness case={case} slot={line.slot}/>
    }
  </div>
}

view Attendance(case: Summary) {
  live decision = calls.deciding_on(case.revision)
  live booking_decision = calls.deciding_on(case.booking)

  <button
    class="small"
    aria-label="{case.household.name} was interviewed"
    data-tip="Closes the case"
    on.click={await Server.closing.close(case.number, @decision.seen, :interviewed)}
  >
    "Interviewed"
  </button>
  <button
    class="small ghost"
    aria-label="{case.household.name} didn't come"
    data-tip="Puts them back on the waiting list"
    on.click={await Server.bookings.mark_missed(case.number, @booking_decision.seen)}
  >
    "Didn't come"
  </button>
}
