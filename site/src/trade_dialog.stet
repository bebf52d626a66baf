// An open trade, from which a worker phones the helper and then confirms it or records the call.
import calls { Seen }
import icons { Icon }
import time
import widgets/dialog
import widgets/toasts
import ../../share/outcomes { HelperCallResult }
import ../../src/slots { ShownSlot }
import ../../src/summary { Summary }
import ../../src/trade_offers { Trade }
import ../../src/trades
import ./case_parts { PhoneLink }
import ./slot_badges { EmergencyBadge, Timeliness }

// This is a copy of what was offered, so what's sent is just what the worker has read out.
pub data OpenTrade { case: Summary, trade: Trade }

pub helper trade_opener() {
  pub var opened: OpenTrade? = none

  pub fn open(case: Summary, trade: Trade) { @opened = OpenTrade { case, trade } }

  pub fn close() { @opened = none }
}

// Goes around the part of a screen that offers trades, and holds the one that's open. A row can't
// hold it, since offers change and rows go while the worker is on the phone. So this belongs
// outside any `if` that depends on the lists or the case.
pub view WithTrades(content: view(trade_opener)) {
  live opener = trade_opener()

  content(@opener)
  if @opener.opened is some(opened) {
    <TradeDialog opened={opened} on.close={@opener.close()}/>
  }
}

view TradeDialog(opened: OpenTrade, on.close) {
  live case = opened.case
  live helper = opened.trade.helper
  live fallback = opened.trade.fallback
  live spare = time.days_between(@fallback.at.day, @helper.case.outlook.last_useful)

  <dialog.Dialog class="trade-dialog" aria-label="Trade slots" on.close={on.close()}>
    <form
      on.submit={
        await confirm(opened)
        await on.close()
      }
    >
      <header class="row">
        <h2>"Trade slots"</h2>
        <button type="button" class="ghost icon end" aria-label="Close" on.click={on.close()}>
          <Icon name={icons.x}/>
        </button>
      </header>
      <div class="moves">
        <Move title="Comes sooner" case={@case} to={@helper.slot}>
          <Timeliness case={@case} slot={@helper.slot}/>
        </Move>
        <Move title="Ask to come later" case={@helper.case} to={@fallback}>
          <span class="status success">"{@spare} days to spare"</span>
        </Move>
      </div>
      <div class="row" role="group" aria-label="Record a call to {@helper.case.household.name}">
        <small class="muted">
          "If {@helper.case.household.name} hasn't agreed, record the call:"
        </small>
        for outcome in HelperCallResult.all {
          <button
            type="button"
            class="small"
            on.click={
              await record_call(opened, outcome)
              await on.close()
            }
          >
            {outcome.label}
          </button>
        }
      </div>
      <footer><button class="primary">"Confirm the trade"</button></footer>
    </form>
  </dialog.Dialog>
}

view Move(title: Str, case: Summary, to: ShownSlot, children: view()) {
  <section class="offer move">
    <h3>{title}</h3>
    <b class="who">{case.household.name}</b>
    <p class="facts"><span>"Case {case.number}"</span><PhoneLink phone={case.household.phone}/></p>
    <dl>
      <dt>"From"</dt>
      <dd>
        {case.booking.map(slot => slot.at.when_and_where()) else "Not booked"}
        if case.booking?.is_held == true { " "<EmergencyBadge/> }
      </dd>
      <dt>"To"</dt>
      <dd><b>{to.at.when_and_where()}</b></dd>
    </dl>
    children()
  </section>
}

fn confirm(take opened: OpenTrade) {
  (case, Trade { helper, fallback }) = (opened.case, opened.trade)

  // allow(unchecked-edit): The dialog has shown these copies of the bookings since it was opened.
  (seen, helper_seen) = (Seen.of(case.booking), Seen.of(some(helper.slot)))
  await Server.trades.confirm(case.number, seen, helper.case.number, helper_seen, fallback.id)
  toasts.show(
    "{case.household.name} is booked for {helper.slot.at.when()}, and {helper.case.household.name} for {fallback.at.when()}.",
    kind: :success,
  )
}

fn record_call(take opened: OpenTrade, outcome: HelperCallResult) {
  helper = opened.trade.helper

  // allow(unchecked-edit): The dialog has shown this copy of the booking since it was opened.
  await Server.trades.add_call(helper.case.number, Seen.of(some(helper.slot)), outcome)
  toasts.show("Recorded “{outcome.label}” for {helper.case.household.name}.")
}
