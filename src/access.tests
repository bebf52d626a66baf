import server/access_test { Customer }
import server/scenarios { anonymous }
import server/two_worlds
import ../share/household { Household }
import ./account { supervisor, worker }
import ./cases
import ./helpers { booking, fuel_for, mornings }
import ./main { play }
import ./people { invited }
import ./slots

// This finds each export by itself. Workers share the office's cases, so what it tests is that
// visitors, leavers and workers are each kept to what their role allows.
test "each route refuses those who may not use it" with scenarios {
  set_time_limit(5m)
  access_test.run(play, set_up_users, [:shared("/*")])
}

// This plays a scene twice, changing only a secret, and fails if any route then sends an outsider
// something different.
test "only a supervisor can tell what a worker's email address is" with scenarios {
  set_time_limit(5m)
  two_worlds.run(play, worlds => {
    (sue, bo) = (supervisor(), worker("bo"))
    _ = worlds.secretly_either(
      owner: sue,
      outsiders: [bo, anonymous()],
      () => sue.post_call(Server.people.invite("Ann", "ann@example.com", :worker)),
      () => sue.post_call(Server.people.invite("Ann", "amy@example.com", :worker)),
    )
  })
}

test "nobody outside the office can tell that a household has called" with scenarios {
  set_time_limit(5m)
  two_worlds.run(play, worlds => {
    (sue, (leaver, leaver_id)) = (supervisor(), invited("bo"))
    sue.send(Server.people.set_disabled(leaver_id, true))
    _ = worlds.secretly(owner: sue, outsiders: [leaver, anonymous()], () => {
      sue.post_call(Server.cases.open(Household { name: "Ames" }, fuel_for(3)))
    })
  })
}

const for_visitors = "/_calls/account/sign_in /_calls/reset/* /_calls/sign_out"

fn set_up_users(name: Str) -> Customer {
  (user, signed_out, sue) = (worker(name), worker("old-{name}"), supervisor())
  expect signed_out.post("/_calls/sign_out", "").status() == 204
  (leaver, leaver_id) = invited("left-{name}")
  day = if name == access_test.names[0] { 1 } else { 2 }
  _ = sue.send(Server.slots.open(mornings(day, day, held: 1)))
  user.send(booking(user, helpers.open_case(leaver, name, 5), day, 9))
  Customer {
    people: [user],
    staff: [copy sue],
    staff_only: [
      "/_calls/people/*",
      "/_calls/office/* except /_calls/office/today",
      "/_calls/slots/*",
      "/_calls/weather/set",
    ],
    refused: [(signed_out, "/_calls/* except {for_visitors}")],
    leavers: [(leaver, sue.new_call(Server.people.set_disabled(leaver_id, true)))],
  }
}
