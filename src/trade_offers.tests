// Who is offered a trade, and with which helper. trades.tests has what happens once it's opened.
import server/scenarios
import ../share/household { Household }
import ./account { supervisor }
import ./board
import ./helpers {
  call_to, edit_to, march, open_booked, open_case, open_one, open_the_full_book, trade_text,
}
import ./main { play }

with scenarios

test "in a full book, a household is offered the slot in time whose helper has the most fuel" {
  play(() => {
    sue = supervisor()
    dunn = open_the_full_book(sue)
    expect trade_text(sue, dunn) == "Bell from Mar 3 to Mar 8"
    expect sue.send(Server.board.get()).to_phone[0].offer.trade?.helper.case.number == 2
  })
}

test "a suggestion that's too late is the fallback, beside an emergency one that's in time" {
  play(() => {
    sue = supervisor()
    dunn = open_the_full_book(sue)
    open_one(sue, 5)
    open_one(sue, 2, hour: 10, is_held: true)
    offer = sue.send(Server.board.offer_for(dunn))
    expect offer?.open?.at.day == march(5) and offer?.emergency?.at.day == march(2)
    expect trade_text(sue, dunn) == "Bell from Mar 3 to Mar 5"
  })
}

test "a household whose suggestion is in time is offered no trade" {
  play(() => {
    sue = supervisor()
    dunn = open_the_full_book(sue)
    open_one(sue, 3, hour: 10)
    open_one(sue, 2, hour: 10, is_held: true)
    expect trade_text(sue, dunn) is none
  })
}

test "households choose helpers by rank, across both lists" {
  play(() => {
    sue = supervisor()
    _ = open_booked(sue, "Ames", 20, on: 2)
    (dunn_days, eddy_days) = each((4, 5), (5, 4))
    (dunn, eddy) = (open_booked(sue, "Dunn", dunn_days, on: 8), open_case(sue, "Eddy", eddy_days))
    open_one(sue, 9)
    expect (trade_text(sue, dunn), trade_text(sue, eddy))
      == if dunn_days < eddy_days {
        (some("Ames from Mar 2 to Mar 8"), none)
      } else {
        (none, some("Ames from Mar 2 to Mar 9"))
      }
  })
}

test "of helpers with the same fuel, the last to call is asked" {
  play(() => {
    sue = supervisor()
    for (name, day) in [("Ames", 1), ("Bell", 3), ("Cole", 2)] {
      _ = open_booked(sue, name, 20, on: day)
    }

    expect trade_text(sue, open_booked(sue, "Dunn", 4, on: 8)) == "Cole from Mar 2 to Mar 8"
  })
}

type Twist = nothing | less_fuel | at_risk | no_phone | ames_is_held | dunn_is_held | dunn_declines

test "a helper with just two days to spare is asked, unless something rules the trade out" {
  twist = each(Twist.all)
  play(() => {
    sue = supervisor()
    days = if twist is :less_fuel { 10 } else { 11 }
    ames = open_booked(sue, "Ames", days, on: 2, is_held: twist is :ames_is_held)
    dunn = open_booked(sue, "Dunn", 4, on: 8, is_held: twist is :dunn_is_held)
    phone = if twist is :no_phone { " " } else { "555-0100" }
    _ = sue.send(edit_to(sue, ames, Household {
      name: "Ames",
      phone,
      is_vulnerable: twist is :at_risk,
    }))

    if twist is :dunn_declines { sue.send(call_to(sue, dunn, :declined)) }

    expect trade_text(sue, dunn)
      == if twist is :nothing { some("Ames from Mar 2 to Mar 8") } else { none }
  })
}

test "a waiting household with no suggestion is offered no trade" {
  play(() => {
    sue = supervisor()
    _ = open_booked(sue, "Ames", 20, on: 2)
    expect trade_text(sue, open_case(sue, "Dunn", 4)) is none
  })
}
