// Who may see and do what. Queries and mutations ask these functions, and don't test the user
// themselves. An export that takes `Staff` is for leads alone.
import server/backend { User }
import ../share/roles { Role }

pub fn is_lead(user: User) -> Bool { user.role >= Role.lead.rank() }
pub fn is_admin(user: User) -> Bool { user.role >= Role.admin.rank() }
