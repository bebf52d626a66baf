// The office as NOTES.md and README.md describe it, in plain lists and whole numbers, for
// week.tests to compare the server with. It shares no code with the server, so that one slip can't
// be in both. Day 1 is Monday, March 1, and a time is the minutes since the start of day 0.
const whole_day = 24 * 60

pub type Choice = Int where 0 <= it <= 2

// Each number stands for a text. Name 0 is one that nobody else has, and the other 0s are blanks.
// `is_sloppy` writes each of them with other capitals, spaces or punctuation.
pub data Details {
  name: Choice = 0,
  phone: Choice = 0,
  address: Choice = 0,
  is_sloppy: Bool = false,
}

pub data Caller {
  number: Int,
  details: Details = Details {},
  left: Int,
  daily_use: Int,
  read_on: Int,
  tank_size: Int? = none,
  is_vulnerable: Bool = false,
  is_open: Bool = true,
  declined_deadline: Int? = none,  // their last useful day when they said that they couldn't come
  has_helped: Bool = false,
  is_staying_put: Bool = false,  // they've said that they can't come later than they're booked
  unanswered_at: List<Int> = [],
  events: Int = 1,
}

pub type Mark = free | booked | attended | missed

// Each lasts an hour. `number` is 0 while it's free.
pub data Place { begins: Int, desk: Int, is_held: Bool, mark: Mark = :free, number: Int = 0 }

pub fn Place.day(self) -> Int { @begins / whole_day }

pub data Office {
  now: Int = whole_day + 4 * 60,
  delivery_days: Int = 2,
  is_weekdays_only: Bool = false,
  extra_burn: Map<Int, Int> = Map(),
  callers: List<Caller> = [],
  book: List<Place> = [],  // soonest first
}

pub fn Office.today(self) -> Int { @now / whole_day }

pub fn Office.is_over(self, place: Place) -> Bool { place.begins + 60 <= @now }

pub fn Office.is_available(self, place: Place) -> Bool {
  place.mark is :free and not @is_over(place)
}

pub fn Office.booking(self, number: Int) -> Place? {
  @book.first_where(place => place.mark is :booked and place.number == number)
}

// ## Dates and lists

pub fn Office.runs_out(self, caller: Caller) -> Int {
  var day = caller.read_on, burned = 0
  loop {
    burned += caller.daily_use * (100 + (@extra_burn.get(day) else 0))
    if burned > caller.left * 100 { return day }
    day += 1
  }
}

// Days 6 and 7 are a weekend.
fn Office.dealers_work_on(self, day: Int) -> Bool {
  not @is_weekdays_only or day.floor_mod(7) is 1..=5
}

// The order is placed on the first day that the dealers work, and each one after that counts.
fn Office.delivered_on(self, interview: Int) -> Int {
  var day = interview - 1, worked = 0
  while worked <= @delivery_days {
    day += 1
    if @dealers_work_on(day) { worked += 1 }
  }

  day
}

pub fn Office.last_useful(self, caller: Caller) -> Int {
  runs_out = @runs_out(caller)
  var day = runs_out
  while @delivered_on(day) > runs_out { day -= 1 }
  day
}

pub fn Office.coming_on(self, caller: Caller) -> Int? {
  day = (try @booking(caller.number)).day()
  if day < @today() { none } else { day }
}

pub fn Office.ranked(self) -> List<Caller> {
  open = @callers.filter(caller => caller.is_open)
  open.sorted_by(caller => (@runs_out(caller), if caller.is_vulnerable { 0 } else { 1 }))
}

pub fn Office.is_waiting(self, caller: Caller) -> Bool { @coming_on(caller) is none }

pub fn Office.needs_call(self, caller: Caller) -> Bool {
  @coming_on(caller) is some(day) and day != @today() and day > @last_useful(caller)
}

// Nobody has agreed to be without heat for longer than they were told.
fn Office.has_declined(self, caller: Caller) -> Bool {
  caller.declined_deadline is some(day) and day <= @last_useful(caller)
}

// ## Suggestions

pub data Suggested { open: Place? = none, emergency: Place? = none, swap: Swap? = none }

// A trade. `place` is the helper's, and has its number.
pub data Swap { place: Place, fallback: Place }

pub fn Office.suggestions(self) -> Map<Int, Suggested> {
  var spare = @book.filter(place => place.mark is :free and place.begins >= @now + 30)
  var suggested = Map<Int, Suggested>(), unasked = copy @book
  for caller in @ranked() {
    if not @is_waiting(caller) and (@has_declined(caller) or not @needs_call(caller)) { continue }

    (deadline, coming) = (@last_useful(caller), @coming_on(caller))
    can_wait = deadline >= @today() + 7
    ordinary = spare.filter(place => not place.is_held and @is_sooner(place, than: coming))
    unhurried = ordinary.filter(place => can_wait and @today() + 3 <= place.day() <= deadline)
    open: Place? = (unhurried + ordinary).first()

    best_day: Int? = if open is some(place) { place.day() } else { coming }
    is_emergency = not can_wait and (best_day is not some(day) or day > deadline)
    emergency: Place? = spare.first_where(
      place => is_emergency and place.is_held and @is_sooner(place, than: best_day)
    )

    spare.retain(place => open != place and emergency != place)
    swap = @swap_for(caller, open, unasked)
    unasked.retain(place => swap?.place != place)
    suggested[caller.number] = Suggested { open, emergency, swap }
  }

  suggested
}

// Whether it brings fuel sooner than an interview on that day would, if there is one.
fn Office.is_sooner(self, place: Place, than: Int?) -> Bool {
  than is not some(day) or @delivered_on(place.day()) < @delivered_on(day)
}

fn Office.swap_for(self, caller: Caller, open: Place?, unasked: [Place]) -> Swap? {
  own: Place? = if @needs_call(caller) { @booking(caller.number) } else { none }
  fallback = try (open else own)
  if fallback.is_held or fallback.day() <= @last_useful(caller) { return none }

  willing =
    unasked.filter(place => @may_help(place, fallback) and @is_sooner(place, than: fallback.day()))
  in_time = willing.filter(place => place.day() <= @last_useful(caller))
  earliest = willing.filter(place => place.day() == willing[0].day())
  preferred = if in_time.is_empty() { earliest } else { in_time }
  by_fuel = preferred.sorted_by(place => (@runs_out(@callers[place.number - 1]), place.number))
  Swap { place: try by_fuel.last(), fallback }
}

fn Office.may_help(self, place: Place, fallback: Place) -> Bool {
  if place.mark is not :booked or place.is_held { return false }
  helper = @callers[place.number - 1]
  place.begins >= @now + 30
    and place.day() < fallback.day()
    and @last_useful(helper) >= fallback.day() + 2
    and helper.details.phone != 0
    and not helper.is_vulnerable
    and not helper.has_helped
    and not helper.is_staying_put
    and not helper.unanswered_at.any(time => time / whole_day == @today())
}

// ## Changes
// Those that can be refused return whether they were accepted.

pub fn Office.record(edit self, number: Int) {
  @callers[number - 1].events += 1
  @callers[number - 1].declined_deadline = none
}

pub fn Office.phone(edit self, number: Int, declines: Bool) {
  @record(number)
  if declines {
    @callers[number - 1].declined_deadline = @last_useful(@callers[number - 1])
  } else {
    @callers[number - 1].unanswered_at.push(@now)
  }
}

pub fn Office.phone_helper(edit self, swap: Swap, declines: Bool) -> Bool {
  number = swap.place.number
  if @booking(number) != swap.place { return false }
  @record(number)
  if declines {
    @callers[number - 1].is_staying_put = true
  } else {
    @callers[number - 1].unanswered_at.push(@now)
  }

  true
}

// The times of past calls are read by the new zone too.
pub fn Office.move_clock(edit self, minutes: Int) {
  @now += minutes
  for edit caller in @callers {
    for edit time in caller.unanswered_at { time += minutes }
  }
}

pub fn Office.open_case(edit self, caller: Caller) -> Bool {
  if @has_other_case(caller.number, caller.details) { return false }
  @callers.push(caller)
  true
}

pub fn Office.take_reading(
  edit self,
  number: Int,
  left: Int,
  daily_use: Int,
  days_ago: Int,
  gauged_tank: Int?,
) -> Bool {
  if not @callers[number - 1].is_open { return false }
  read_on = @today() - days_ago
  @callers[number - 1] = Caller { ..@callers[number - 1], left, daily_use, read_on }
  if gauged_tank is not none { @callers[number - 1].tank_size = gauged_tank }
  @record(number)
  true
}

pub fn Office.edit_details(edit self, number: Int, details: Details, is_supervisor: Bool) -> Bool {
  caller = copy @callers[number - 1]
  if details == caller.details { return true }
  if caller.is_open and @has_other_case(number, details) { return false }

  has_emergency_slot = @booking(number) is some(place) and place.is_held and not @is_over(place)
  is_renamed = details.name != caller.details.name or details.is_sloppy != caller.details.is_sloppy
  if has_emergency_slot and is_renamed and not is_supervisor { return false }

  @callers[number - 1].details = details
  @record(number)
  true
}

fn Office.has_other_case(self, number: Int, details: Details) -> Bool {
  others = @callers.filter(it => it.is_open and it.number != number).map(it => it.details)
  namesakes = others.filter(other => details.name != 0 and other.name == details.name)
  namesakes.any(other => details.phone != 0 and other.phone == details.phone)
    or namesakes.any(other => details.address != 0 and other.address == details.address)
}

// Opens two hours at each desk.
pub fn Office.open_slots(edit self, day: Int, minute: Int, desks: Int, held: Int) -> Bool {
  var added = List<Place>()
  for hour in 0..2 {
    for desk in 1..=desks {
      new = Place { begins: day * whole_day + minute + hour * 60, desk, is_held: false }
      clashes = @book.any(other => other.desk == desk and (other.begins - new.begins).abs() < 60)
      if not clashes and not @is_over(new) { added.push(new) }
    }
  }

  for i, new in added.reversed() { @book.push(Place { ..new, is_held: i < held }) }
  @book.sort_by(place => (place.begins, place.desk))
  not added.is_empty()
}

pub fn Office.set_held(edit self, position: Int, is_held: Bool) -> Bool {
  if not @is_available(@book[position]) { return false }
  @book[position].is_held = is_held
  true
}

pub fn Office.remove(edit self, position: Int) -> Bool {
  if not @is_available(@book[position]) { return false }
  _ = @book.remove(position)
  true
}

pub fn Office.give(edit self, number: Int, position: Int, is_supervisor: Bool) -> Bool {
  wanted = copy @book[position]
  if not @callers[number - 1].is_open or not @is_available(wanted) { return false }
  if wanted.is_held and not is_supervisor { return false }
  @end_booking(number)
  @book[position] = Place { ..wanted, mark: :booked, number }
  true
}

// `had` is the household's booking when the worker opened the trade.
pub fn Office.trade(edit self, number: Int, had: Place?, swap: Swap) -> Bool {
  helper = swap.place.number
  if not @callers[number - 1].is_open or not @callers[helper - 1].is_open { return false }
  if @booking(number) != had or @booking(helper) != swap.place { return false }
  if not @may_help(swap.place, swap.fallback) { return false }

  // A fallback that has been taken, held or removed is no longer in the book as it was.
  later = @book.find(swap.fallback) else return false
  sooner = @book.find(swap.place) else panic("the helper is booked there")
  @end_booking(number)
  @end_booking(helper)
  @book[sooner] = Place { ..swap.place, mark: :booked, number }
  @book[later] = Place { ..swap.fallback, mark: :booked, number: helper }
  @callers[helper - 1].has_helped = true
  true
}

pub fn Office.cancel(edit self, number: Int) -> Bool {
  if @booking(number) is none { return false }
  @end_booking(number)
  true
}

pub fn Office.miss(edit self, number: Int) -> Bool {
  if not (@booking(number) is some(place) and place.begins <= @now) { return false }
  @end_booking(number, if_begun: :missed)
  true
}

pub fn Office.close(edit self, number: Int, was_interviewed: Bool) -> Bool {
  if not @callers[number - 1].is_open { return false }
  @end_booking(number, if_begun: if was_interviewed { :attended } else { none })
  @callers[number - 1].is_open = false
  true
}

pub fn Office.reopen(
  edit self,
  number: Int,
  left: Int,
  daily_use: Int,
  days_ago: Int,
  gauged_tank: Int?,
) -> Bool {
  if @callers[number - 1].is_open { return false }
  if @has_other_case(number, @callers[number - 1].details) { return false }
  @callers[number - 1].is_open = true
  @take_reading(number, left, daily_use, days_ago, gauged_tank)
}

// Ends any booking that they have, and adds to their history either way.
fn Office.end_booking(edit self, number: Int, if_begun: Mark? = none) {
  @record(number)
  @callers[number - 1].is_staying_put = false
  position = @book.find_where(it => it.mark is :booked and it.number == number) else return
  place = copy @book[position]
  @book[position] = if if_begun is some(mark) and place.begins <= @now {
    Place { ..place, mark }
  } else if @is_over(place) {
    Place { ..place, mark: :missed }
  } else {
    Place { ..place, mark: :free, number: 0 }
  }
}
