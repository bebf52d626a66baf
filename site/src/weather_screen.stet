// The extra fuel that each day will burn. Everyone can read it, and the supervisor sets it.
import icons { Icon }
import time { Date }
import widgets/toasts
import ../../share/dates
import ../../src/account
import ../../src/board
import ../../src/weather
import ./layout { Field, Shell }

view WeatherScreen() at "/weather" in Shell {
  live me = await Server.account.me()
  live calendar = await Server.weather.calendar()
  live counts = await Server.board.counts()

  <title>"Weather"</title>
  <header>
    <hgroup>
      <h1>"Weather"</h1>
      <p>"How much more fuel than usual every household burns on each day."</p>
    </hgroup>
  </header>
  if @me.is_supervisor { <WeatherForm today={@calendar.today}/> }
  if @counts.to_phone > 0 {
    <p class="alert warning">
      <span>
        "In this weather, "
        <a href="/phone">{@counts.to_phone.with_noun("booked household", "booked households")}</a>
        " should come sooner."
      </span>
    </p>
  }
  <ol class="calendar" aria-label="Extra burn by day">
    for day in @calendar.days { <DayTile day={day} today={@calendar.today}/> }
  </ol>
}

view DayTile(day: weather.Day, today: Date) {
  <li
    class.past={day.date < today}
    class.cold={day.extra > 0}
    aria-current={if day.date == today { "date" }}
  >
    <small>"{dates.weekday(day.date)} " <span>{dates.month_and_day(day.date)}</span></small>
    if day.extra > 0 {
      <strong><Icon name={icons.snowflake} class="wide-only"/>"+{day.extra}%"</strong>
      <div class="frost" style.height="{min(day.extra, 100)}%"></div>
    } else {
      <span class="muted">"Usual"</span>
    }
  </li>
}

view WeatherForm(today: Date) {
  <form
    class="card weather-form"
    on.submit={
      // allow(unchecked-edit): The percentage starts blank, and the dates are only suggestions.
      await Server.weather.set(form)
      toasts.show("The weather is saved, and every household's dates follow it.", kind: :success)
    }
  >
    <div class="fields">
      <Field label="Extra fuel burned (%)" name="extra" inputmode="numeric" required/>
      <Field label="First day" name="first_day" type="date" value={today} required/>
      <Field
        label="Last day"
        name="last_day"
        type="date"
        value={dates.days_after(today, 6)}
        required
      />
      <button class="primary">"Set the weather"</button>
    </div>
    <small class="muted">
      "At 40, a home that uses 5 gallons a day burns 7. Enter 0 to go back to the usual."
    </small>
  </form>
}
