// Finds any case, open or closed, as when a household calls back.
import calls
import fields
import extra/data_table { Query, ServerPage }
import extra/text_order
import server/backend { Now, User }
import ../share/household { Household }
import ../share/search { Search }
import ./access
import ./board
import ./office { Conditions }
import ./state { State }

pub type Standing = waiting | booked | closed
pub data Listing { number: Int, household: Household, standing: Standing, detail: Text }

pub Listing is fields.Fields

// This is more than all of a household's details. A huge query would keep the server busy.
const max_query_chars = 500

export query search(user: User, db: State, now: Now, query: Query) -> ServerPage<Listing> {
  if [query.search, query.filter, query.sort].any(part => part.char_count() > max_query_chars) {
    fail calls.invalid("Keep the search to {max_query_chars} characters.")
  }

  (sought, standings) = (Search(query.search_words()), query.filter_values("standing"))
  var found = all_listings(db, user, Conditions(db, now))
  found.retain(listing => standings.is_empty() or standings.has(listing.standing.name))
  found.retain(listing => sought.finds(listing.household, case_number: listing.number))

  order = query.order("-number")
  if order.field == "household.name" {
    text_order.sort_by(edit found, listing => listing.household.name)
  } else {
    found.sort_by(listing => listing.number)
  }

  if order.is_descending { found.reverse() }
  query.page_of(found)
}

fn all_listings(db: State, user: User, conditions: Conditions) -> List<Listing> {
  proved require conditions.are_saved_in(db)

  lists = board.ranked_cases(db, user, conditions)
  var all = List<Listing>()
  for i, case in lists.waiting {
    all.push(Listing(case.number, case.household, :waiting, "Ranked {i + 1}"))
  }

  for case in lists.booked {
    when = case.booking.map(slot => slot.at.when()) else panic("a booked case has a booking")
    all.push(Listing(case.number, case.household, :booked, when))
  }

  for (number, outcome) in access.closed_cases(db, user) {
    all.push(Listing(number, access.household_of(db, user, number), :closed, outcome.label))
  }

  all
}

fn Listing.new(number: Int, household: Household, standing: Standing, detail: Str) -> Listing {
  Listing { number, household, standing, detail }
}
