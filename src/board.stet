// The lists that the office works from.
import server/backend { User }
import ./access
import ./state { State }

pub data Counts { open: Int }

export query counts(user: User, db: State) -> Counts {
  Counts { open: access.open_cases(db, user).size }
}
