// Who may do what. Handlers don't test a caller's role or identity themselves.
import server/verbs

// A higher role includes the lower ones. Whoever signs up is a volunteer.
pub const volunteer_role = 0
pub const assistant_role = 1
pub const historian_role = 2

pub type Historian = verbs.HasRole<Text, historian_role>
