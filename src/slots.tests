import server/scenarios { wait }
import ./account { supervisor, worker }
import ./helpers { mornings, o_clock, refusal }
import ./main { play }

with scenarios

test "slots fill the hours at each desk, on weekdays unless weekends are asked for" {
  play(() => {
    sue = supervisor()
    week = Hours { ..mornings(1, 7), minutes: 50, desks: 2 }
    expect sue.send(Server.slots.open(week)) == Opened { count: 30 }
    expect sue.send(Server.slots.open(Hours { ..week, includes_weekends: true }))
      == Opened { count: 12, skipped: 30 }
  })
}

test "a time is skipped if it's over, or overlaps a slot at the same desk" {
  play(() => {
    sue = supervisor()
    wait(6h + 30m)
    expect sue.send(Server.slots.open(mornings(1, 1))) == Opened { count: 2, skipped: 1 }

    // Desk 1 is in use until noon, so it gets only the third of 11:00, 11:40 and 12:20.
    later = Hours {
      ..mornings(1, 1),
      opens: o_clock(11),
      closes: o_clock(13),
      minutes: 40,
      desks: 2,
    }

    expect sue.send(Server.slots.open(later)) == Opened { count: 4, skipped: 2 }
  })
}

test "hours that give no slots, or far too many, are explained" {
  play(() => {
    sue = supervisor()
    _ = sue.send(Server.slots.open(mornings(1, 1)))
    mistakes = [
      (mornings(1, 1), "Those times have passed, or already have slots."),
      (mornings(6, 7), "That's a weekend. Tick “Include weekends” to open it."),
      (Hours { ..mornings(2, 2), closes: o_clock(8) }, "That leaves no time for an interview."),
      (
        Hours { ..mornings(2, 31), minutes: 10, desks: 6 },
        "That's over 2,000 slots. Open fewer days at a time.",
      ),
    ]
    for (hours, told) in mistakes { expect refusal(sue, Server.slots.open(hours)) == told }
  })
}

test "a worker can't open slots" {
  play(() => {
    expect worker("ann").send(Server.slots.open(mornings(1, 1))) fails e and e.kind is :forbidden
  })
}
