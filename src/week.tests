// The machinery for any_week.tests. A Week takes each step on both the server and the plain office,
// and compares them.
import calls { Edit, ExportCall, Seen }
import json
import time { Date, TimeOfDay }
import server/scenarios { TestClient, kill, start, wait }
import ../share/dates
import ../share/fuel { Fuel, Quantity, Reading, TankSize }
import ../share/household { Household }
import ../share/outcomes { HelperCallResult }
import ./account { supervisor, worker }
import ./board { Counts, Row }
import ./bookings
import ./cases
import ./diary { DayTotals }
import ./helpers {
  call_to, closing_of, edit_to, march, reopening, seen_booking, set_weekdays_only, trading,
}
import ./history
import ./offers { Offer }
import ./office { Settings }
import ./plain_office { Caller, Details, Office, Place, Suggested, Swap }
import ./slots { Hours, ShownSlot }
import ./summary { Summary }
import ./trades
import ./weather

// A Pick chooses a case or a slot from those that there are. A Few of days counts from today.
pub type Pick = Int where 0 <= it <= 23
pub type Few = Int where 0 <= it <= 4
pub type Amount = Int where 0 <= it <= 24
pub type Who = sue | ann

// It has a `size` if the amount came from its gauge.
pub data Tank {
  fuel: Fuel = :oil,
  left: Amount,
  extra_use: Few = 0,
  days_ago: Few = 0,
  size: TankSize? = none,
}

pub table Zone | id: Str               | utc_hours: Int {
  east         | "America/New_York"    | -5
  west         | "America/Los_Angeles" | -8
  far          | "Asia/Tokyo"          | 9
}

pub table Pause | minutes: Int {
  short         | 30
  morning       | 270
  long          | 600
}

pub type Step =
  | book(Who, case: Pick, slot: Pick)
  | book_last_free(case: Pick)
  | take_suggestion(Who, case: Pick)
  | open_trade(Pick)
  | confirm_trade(Who)
  | phone_helper(declines: Bool)
  | cancel(case: Pick)
  | miss(case: Pick)
  | close(case: Pick, was_interviewed: Bool)
  | reopen(case: Pick, Tank)
  | open_case(Tank, Details)
  | take_reading(case: Pick, Tank)
  | switch_risk(case: Pick)
  | edit_details(Who, case: Pick, Details)
  | phone(case: Pick, declines: Bool)
  | add_note(case: Pick)
  | open_slots(day: Few, half_hours_after_nine: Few, has_two_desks: Bool, held: Few)
  | switch_held(Who, slot: Pick)
  | remove_slot(Who, slot: Pick)
  | set_weather(first_day: Few, more_days: Few, halves_extra: Few)
  | change_settings(delivery_days: Few, Zone)
  | set_weekdays_only(Bool)
  | pass_time(Pause)
  | restart_server

// `zone` is the office's, and `moment` is the scene's time when the plain office's last moved.
pub type Week {
  sue: TestClient,
  ann: TestClient,
  pub readonly plain: Office,
  zone: Zone,
  moment: Moment,
  opened: OpenTrade? = none,
}

// The trade that a worker last opened, as the plain office saw it and as a screen would send it.
type OpenTrade {
  number: Int,
  had: Place?,
  swap: Swap,
  helper_seen: Seen<ShownSlot?>,
  confirming: ExportCall<()>,
}

// Starts with slots on four days, and the first two households booked on the last of them.
pub fn Week.new(tanks: [Tank]) -> Week {
  moment = march(1).start_of_day() + 9h
  var week = Week { sue: supervisor(), ann: worker("ann"), plain: Office {}, zone: :east, moment }
  for day in [0, 1, 3, 4] { expect week.send(:open_slots(day, 0, day == 4, 1)) }
  for tank in tanks { expect week.send(:open_case(tank, Details {})) }
  for case in 0..2 { expect week.take_step(:book_last_free(case)) }
  week
}

// Two households that are short of fuel are booked on day 5, and a third is waiting. Five that have
// phones and more fuel have every ordinary slot on the days before.
pub fn Week.full(needs: [Few], spares: [Few]) -> Week {
  var week = Week(needs.map(need => Tank { left: 2 + need }))
  expect week.send(:open_slots(1, 4, true, 2))
  for position, spare in spares {
    expect week.send(:open_case(Tank { left: 7 + spare }, Details { phone: 1 }))
    first = week.plain.book.find_where(place => place.mark is :free and not place.is_held)
    expect week.book(:ann, needs.size + position + 1, first.map(it => Int(it)))
  }

  week.compare_lists()
  week
}

// Returns whether the step was accepted.
pub fn Week.take_step(edit self, step: Step) -> Bool {
  is_accepted = @send(step)
  @compare_lists()
  @compare_book()
  is_accepted
}

// ## Steps

pub fn Week.send(edit self, step: Step) -> Bool {
  match step {
    :book(who, case, slot) => @book(who, @number(case), @position(slot))
    :book_last_free(case) => {
      last = @plain.book.find_last_where(place => place.mark is :free and not place.is_held)
      @book(:ann, @number(case), last.map(position => Int(position)))
    }
    :take_suggestion(who, case) => {
      suggested = @plain.suggestions().get(@number(case)) else Suggested {}
      emergency: Place? = if who is :sue { suggested.emergency } else { none }
      best = emergency else suggested.open else return false
      @book(who, @number(case), @plain.book.find(best).map(position => Int(position)))
    }
    :open_trade(pick) => @open_trade(pick)
    :confirm_trade(who) => {
      OpenTrade { number, had, swap, confirming, .. } = copy @opened else return false
      agree(@plain.trade(number, had, swap), @client(who), confirming)
    }
    :phone_helper(declines) => {
      OpenTrade { swap, helper_seen, .. } = copy @opened else return false
      outcome: HelperCallResult = if declines { :declined } else { :left_message }
      call = Server.trades.add_call(swap.place.number, helper_seen, outcome)
      agree(@plain.phone_helper(swap, declines), @ann, call)
    }
    :cancel(case) => {
      number = @number(case)
      agree(@plain.cancel(number), @ann, Server.bookings.cancel(number, seen_booking(@ann, number)))
    }
    :miss(case) => {
      number = @number(case)
      call = Server.bookings.mark_missed(number, seen_booking(@ann, number))
      agree(@plain.miss(number), @ann, call)
    }
    :close(case, was_interviewed) => @close(@number(case), was_interviewed)
    :reopen(case, tank) => {
      number = @number(case)
      is_accepted = @plain.reopen(number, tank.left, 1 + tank.extra_use, tank.days_ago, tank.size)
      agree(is_accepted, @ann, reopening(@ann, number, @reading(tank), tank.size))
    }
    :open_case(tank, details) => @open_case(tank, details)
    :take_reading(case, tank) => @take_reading(@number(case), tank)
    :switch_risk(case) => @switch_risk(@number(case))
    :edit_details(who, case, details) => {
      number = @number(case)
      is_accepted = @plain.edit_details(number, details, who is :sue)
      changed = household(Caller { ..@plain.callers[number - 1], details })
      agree(is_accepted, @client(who), edit_to(@ann, number, changed))
    }
    :phone(case, declines) => {
      number = @number(case)
      @plain.phone(number, declines)
      agree(true, @ann, call_to(@ann, number, if declines { :declined } else { :no_answer }))
    }
    :add_note(case) => {
      number = @number(case)
      @plain.callers[number - 1].events += 1
      agree(true, @ann, Server.history.add_note(number, "Has a dog."))
    }
    :open_slots(day, half_hours, has_two_desks, held) => @open_slots(
      @plain.today() + day,
      9 * 60 + 30 * half_hours,
      if has_two_desks { 2 } else { 1 },
      held,
    )
    :switch_held(who, slot) => {
      position = @position(slot) else return false
      is_held = not @plain.book[position].is_held
      call = Server.slots.set_held(@slot_id(position), is_held)
      agree(who is :sue and @plain.set_held(position, is_held), @client(who), call)
    }
    :remove_slot(who, slot) => {
      position = @position(slot) else return false
      call = Server.slots.remove([@slot_id(position)])
      agree(who is :sue and @plain.remove(position), @client(who), call)
    }
    :set_weather(first_day, more_days, halves) => {
      first = @plain.today() + first_day
      for day in first..=first + more_days { @plain.extra_burn[day] = 50 * halves }
      agree(true, @sue, Server.weather.set(50 * halves, date(first), date(first + more_days)))
    }
    :change_settings(delivery_days, zone) => {
      @plain.delivery_days = delivery_days
      @plain.move_clock((zone.utc_hours - @zone.utc_hours) * 60)
      @zone = zone
      saved = @sue.send(Server.office.settings())
      change = Edit.of(saved, Settings { ..saved, delivery_days, time_zone: zone.id })
      agree(true, @sue, Server.office.change_settings(change))
    }
    :set_weekdays_only(is_on) => {
      @plain.is_weekdays_only = is_on
      set_weekdays_only(@sue, is_on)
      true
    }
    :pass_time(pause) => {
      @plain.now += pause.minutes
      @moment += 1m * pause.minutes
      wait(@moment - Clock.now())
      true
    }
    :restart_server => {
      kill()
      start([])
      true
    }
  }
}

// The server has to accept the call just if the plain office did, and otherwise to say why not.
fn agree<T: Owned>(is_accepted: Bool, staff: TestClient, call: ExportCall<T>) -> Bool {
  _ = staff.send(call) catch refusal {
    expect not is_accepted and refusal.kind is :invalid | :forbidden
    return false
  }

  expect is_accepted
  true
}

pub fn Week.book(edit self, who: Who, number: Int, wanted: Int?) -> Bool {
  position = wanted else return false
  call = Server.bookings.book(number, seen_booking(@ann, number), @slot_id(position))
  agree(@plain.give(number, position, who is :sue), @client(who), call)
}

fn Week.open_trade(edit self, pick: Pick) -> Bool {
  offered = @plain.suggestions()
    .map((number, offer) => offer.swap.map(swap => (number, swap)))
    .filter_map(it => it)
  if offered.is_empty() { return false }
  (number, swap) = offered[pick % offered.size]
  @opened = OpenTrade {
    number,
    had: @plain.booking(number),
    swap,
    helper_seen: seen_booking(@ann, swap.place.number),
    confirming: trading(@ann, number),
  }

  true
}

pub fn Week.close(edit self, number: Int, was_interviewed: Bool) -> Bool {
  call = closing_of(@ann, number, if was_interviewed { :interviewed } else { :withdrew })
  agree(@plain.close(number, was_interviewed), @ann, call)
}

fn Week.open_case(edit self, tank: Tank, details: Details) -> Bool {
  (number, read_on) = (@plain.callers.size + 1, @plain.today() - tank.days_ago)
  caller = Caller {
    number,
    details,
    left: tank.left,
    daily_use: 1 + tank.extra_use,
    read_on,
    tank_size: tank.size,
  }

  agree(
    @plain.open_case(caller),
    @ann,
    Server.cases.open(household(caller), @reading(tank), tank.size),
  )
}

fn Week.take_reading(edit self, number: Int, tank: Tank) -> Bool {
  is_accepted = @plain.take_reading(number, tank.left, 1 + tank.extra_use, tank.days_ago, tank.size)
  seen = Seen.of(@ann.send(Server.cases.get(number)).reading)
  agree(is_accepted, @ann, Server.cases.add_reading(number, seen, @reading(tank), tank.size))
}

fn Week.switch_risk(edit self, number: Int) -> Bool {
  is_vulnerable = not @plain.callers[number - 1].is_vulnerable
  @plain.callers[number - 1].is_vulnerable = is_vulnerable
  @plain.record(number)
  saved = @ann.send(Server.cases.get(number)).household
  change = Edit.of(saved, Household { ..saved, is_vulnerable })
  agree(true, @ann, Server.cases.change_household(number, change))
}

pub fn Week.open_slots(edit self, day: Int, minute: Int, desks: Int, held: Int) -> Bool {
  opens = TimeOfDay.from_ms_since_midnight(minute * 60_000)
  hours = Hours {
    first_day: date(day),
    last_day: date(day),
    includes_weekends: true,
    opens,
    closes: opens.plus(2h),
    minutes: 60,
    desks,
    held_each_day: held,
  }

  agree(@plain.open_slots(day, minute, desks, held), @sue, Server.slots.open(hours))
}

fn Week.reading(self, tank: Tank) -> Reading {
  Reading {
    fuel: tank.fuel,
    left: Quantity(tank.left),
    daily_use: Quantity(1 + tank.extra_use),
    read_on: date(@plain.today() - tank.days_ago),
  }
}

fn household(caller: Caller) -> Household {
  Details { name, phone, address, is_sloppy } = caller.details
  (names, phones, addresses) = if is_sloppy {
    (
      ["caller  {caller.number}", " al  DUNN", "BÉA\u{a0}dunn "],
      [" ", "(207) 555 0101", "5550102 x3"],
      ["  ", "4 PINE \u{a0}RD", " 6  pine rd "],
    )
  } else {
    (
      ["Caller {caller.number}", "Al Dunn", "Béa Dunn"],
      ["", "555-0101", "555-0102"],
      ["", "4 Pine Rd", "6 Pine Rd"],
    )
  }

  Household {
    name: names[name],
    phone: phones[phone],
    address: addresses[address],
    is_vulnerable: caller.is_vulnerable,
  }
}

fn Week.client(self, who: Who) -> TestClient {
  if who is :sue { @sue } else { @ann }
}

fn Week.number(self, pick: Pick) -> Int { pick % @plain.callers.size + 1 }

fn Week.position(self, pick: Pick) -> Int? {
  if @plain.book.is_empty() { none } else { pick % @plain.book.size }
}

fn Week.slot_id(self, position: Int) -> Text {
  place = @plain.book[position]
  lines = @ann.send(Server.diary.page(date(place.day()))).lines
  lines.first_where(line => slot_text(line.slot) == place_text(place))?.slot.id
    else panic("it isn't in the book")
}

fn date(day: Int) -> Date { dates.days_after(march(1), day - 1) }

// ## Comparing

pub fn Week.compare_lists(self) {
  waiting = @plain.ranked().filter(caller => @plain.is_waiting(caller))
  to_phone = @plain.ranked().filter(caller => @plain.needs_call(caller))
  free = @plain.book.filter(place => @plain.is_available(place))

  lists = @ann.send(Server.board.get())
  expect lists.today == date(@plain.today())
  expect lists.waiting.map(row_text) == @plain_rows(waiting)
  expect lists.to_phone.map(row_text) == @plain_rows(to_phone)
  expect lists.booked == @plain.ranked().size - waiting.size
  expect lists.open_slots == free.count(place => not place.is_held)
  expect lists.held_slots == free.count(place => place.is_held)
  expect @ann.send(Server.board.counts())
    == Counts { waiting: waiting.size, to_phone: to_phone.size }
  expect @ann.send(Server.bookings.free_slots()).map(slot => slot_text(slot))
    == free.map(place => place_text(place))

  suggestions = @plain.suggestions()
  for caller in @plain.callers {
    expect case_text(@ann.send(Server.cases.get(caller.number))) == @caller_text(caller)
    (offer, suggested) =
      (@ann.send(Server.board.offer_for(caller.number)), suggestions.get(caller.number))
    expect offer.map(offer_text) == suggested.map(suggested_text)
  }
}

fn Week.compare_book(self) {
  for day in Set.of(@plain.book.map(place => place.day())) {
    page = @ann.send(Server.diary.page(date(day)))
    places = @plain.book.filter(place => place.day() == day)
    shown = page.lines.map(
      line => "{slot_text(line.slot)} {line.status.name} {line.case.map(case_text) else ""}"
    )
    expect shown == places.map(place => @plain_line(place))
    expect page.week.has(DayTotals {
      date: date(day),
      booked: places.count(place => place.mark is not :free),
      open: places.count(place => @plain.is_available(place) and not place.is_held),
      held: places.count(place => @plain.is_available(place) and place.is_held),
    })
  }
}

fn Week.plain_line(self, place: Place) -> Text {
  if place.mark is not :free {
    return "{place_text(place)} {place.mark.name} {@caller_text(@plain.callers[place.number - 1])}"
  }

  status = if @plain.is_over(place) { "unused" } else if place.is_held { "held" } else { "open" }
  "{place_text(place)} {status} "
}

// Each of these pairs describes one thing, first as the server has it and then as the plain office
// does.

fn row_text(row: Row) -> Text { "{row.rank}. {case_text(row.case)}, {offer_text(row.offer)}" }

fn Week.plain_rows(self, callers: [Caller]) -> List<Text> {
  suggestions = @plain.suggestions()
  List.filled_by(callers.size, i => {
    suggested = suggestions.get(callers[i].number) else Suggested {}
    "{i + 1}. {@caller_text(callers[i])}, {suggested_text(suggested)}"
  })
}

fn case_text(case: Summary) -> Text {
  "{case.number} {json.encode(case.household)}: open {case.outcome is none}, {case.revision} events, "
    + "{case.outlook.last_useful} to {case.outlook.runs_out}, has {slot_text(case.booking)}, "
    + "tank {case.tank_size else 0}"
}

fn Week.caller_text(self, caller: Caller) -> Text {
  (last_useful, runs_out) = (date(@plain.last_useful(caller)), date(@plain.runs_out(caller)))
  "{caller.number} {json.encode(household(caller))}: open {caller.is_open}, {caller.events} events, "
    + "{last_useful} to {runs_out}, has {place_text(@plain.booking(caller.number))}, "
    + "tank {caller.tank_size else 0}"
}

fn offer_text(offer: Offer) -> Text {
  trade = offer.trade.map(
    it => "{it.helper.case.number} from {slot_text(it.helper.slot)} to {slot_text(it.fallback)}"
  )
  "{slot_text(offer.open)} or {slot_text(offer.emergency)} or {trade else "none"}"
}

fn suggested_text(offer: Suggested) -> Text {
  trade = offer.swap.map(
    it => "{it.place.number} from {place_text(it.place)} to {place_text(it.fallback)}"
  )
  "{place_text(offer.open)} or {place_text(offer.emergency)} or {trade else "none"}"
}

fn slot_text(slot: ShownSlot?) -> Text {
  ShownSlot { at, is_held, .. } = slot else return "none"
  "{at.day} {at.start.hour}:{at.start.minute} desk {at.desk} held {is_held}"
}

fn place_text(found: Place?) -> Text {
  place = found else return "none"
  (hour, minute) = (place.begins / 60 % 24, place.begins % 60)
  "{date(place.day())} {hour}:{minute} desk {place.desk} held {place.is_held}"
}
