// Who may see and do what. Queries and mutations get their rows from these functions, and don't
// test the user themselves. Everyone in the office works on the same cases.
import server/backend { User }
import ../share/roles
import ./state { Case, State }

pub fn is_supervisor(user: User) -> Bool { roles.with_rank(user.role) is :supervisor }

// The cases with their numbers, in the order that they were opened.
pub fn open_cases(db: State, _user: User) -> List<(Int, Case)> { db.cases.all().to_list() }
