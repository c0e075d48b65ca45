// Who may do what. A handler's first parameter is one of the callers below.
import json { Json }
import server/verbs

// Each role includes those above it in this table. A newcomer has signed up, and may see nothing.
// Accounts are saved with their ranks, so don't renumber them.
pub table Role | rank: Int {
  newcomer     | 0
  engineer     | 1
  tester       | 2
  lead         | 3
  admin        | 4
}

pub Role is Json

pub type Engineer = verbs.HasRole<Text, 1>
pub type Tester = verbs.HasRole<Text, 2>
pub type Lead = verbs.HasRole<Text, 3>

pub fn role_with_rank(rank: Int) -> Role {
  Role.all.first_where(role => role.rank == rank) else panic("an account has an unknown rank")
}
