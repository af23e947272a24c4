// Who may do what. A route names the least role that may call it by its first parameter.
import server/http

// Each role includes the ones below it.
pub const manager_role = 2

// The first manager, who is added at startup. Only a higher role can demote a manager.
pub const owner_role = 3

pub type Manager = http.Staff<Text>
