// Who may see and do what. Queries and mutations ask these functions, and don't test the user
// themselves.
import server/backend { User }
import ./roles { Role }

pub fn may_teach(user: User) -> Bool { user.role >= Role.teacher.rank() }
pub fn is_admin(user: User) -> Bool { user.role >= Role.admin.rank() }
