// Who may do what. A route names the least role that may call it by its first parameter.
import server/http
import server/verbs

// Each role includes the ones below it.
pub const customer_role = 0
pub const agent_role = 1
pub const manager_role = 2

// The first manager, who is added at startup. Only a higher role can demote a manager.
pub const owner_role = 3

pub type Agent = verbs.HasRole<Text, agent_role>
pub type Manager = http.Staff<Text>
