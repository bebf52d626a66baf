// A household's two dates, and a strip of the next two weeks that shows where they fall.
import time { Date }
import ../../share/dates
import ../../src/outlook { Outlook }
import ./case_parts { TimeLeft }

const days_shown = 14

table Stage | label: Str {
  useful    | "Interview in time"
  late      | "Too late for delivery"
  unheated  | "Out of fuel"
}

fn stage_on(day: Date, outlook: Outlook) -> Stage {
  if day <= outlook.last_useful {
    :useful
  } else if day < outlook.runs_out {
    :late
  } else {
    :unheated
  }
}

pub view Runway(outlook: Outlook, today: Date) {
  live delivery_text = if outlook.delivery.is_weekdays_only {
    outlook.delivery.days.with_noun("weekday", "weekdays")
  } else {
    outlook.delivery.days.with_noun("day", "days")
  }

  <dl class="dates">
    <div>
      <dt>"Last useful date"</dt>
      <dd>
        <b>{dates.day_text(outlook.last_useful)}</b>
        <TimeLeft last_useful={outlook.last_useful} today={today}/>
      </dd>
    </div>
    <div><dt>"Fuel runs out"</dt><dd><b>{dates.day_text(outlook.runs_out)}</b></dd></div>
  </dl>
  <figure class="runway" aria-hidden="true">
    <ol>
      for day in today.through(dates.days_after(today, days_shown - 1)) key day {
        <li>
          <small>{dates.weekday(day).first_bytes(1)}</small>
          <span class="stage-{stage_on(day, outlook).name}">"{day.day}"</span>
        </li>
      }
    </ol>
    <figcaption>
      for stage in Stage.all {
        <small><i class="stage-{stage.name}"></i>{stage.label}</small>
      }
    </figcaption>
  </figure>
  <small>"This allows for the weather, and {@delivery_text} for delivery."</small>
}
