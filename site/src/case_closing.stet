// The controls that close a case, and open it again.
import calls
import time { Date }
import widgets/menus
import ../../share/outcomes { Outcome }
import ../../src/closing
import ../../src/summary { Summary }
import ./reading_forms { ReadingDialog }

pub view CloseOrReopen(case: Summary, today: Date) {
  live decision = calls.deciding_on(case.revision)
  var is_reopening = false

  if case.outcome is none {
    <menus.Menu>
      view label() { "Close the case" }
      for outcome in Outcome.all {
        <menus.MenuItem on.click={await Server.closing.close(case.number, @decision.seen, outcome)}>
          {outcome.label}
        </menus.MenuItem>
      }
    </menus.Menu>
  } else {
    <button on.click={@is_reopening = true}>"Reopen"</button>
  }
  if @is_reopening {
    <ReadingDialog
      title="Reopen with a new reading"
      accept="Reopen the case"
      case={case}
      today={today}
      on.save={
        await Server.closing.reopen(case.number, @decision.seen, value.reading, value.tank_size())
      }
      on.close={@is_reopening = false}
    />
  }
}
