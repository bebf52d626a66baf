// The controls that close a case, and open it again.
import calls
import widgets/menus
import ../../share/outcomes { Outcome }
import ../../src/closing
import ../../src/summary { Summary }

pub view CloseOrReopen(case: Summary) {
  live decision = calls.deciding_on(case.revision)

  if case.outcome is none {
    <menus.Menu>
      view label() { "Close the case" }
      for outcome in Outcome.all {
        <menus.MenuItem on.click={await Server.closing.close(case.number, @decision.seen, outcome)}>
          {outcome.label}
        </menus.MenuItem>
      }
    </menus.Menu>
  } else {
    <button on.click={await Server.closing.reopen(case.number, @decision.seen, case.reading)}>
      "Reopen"
    </button>
  }
}
