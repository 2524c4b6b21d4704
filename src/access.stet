// Who may see and do what. An export that takes `Staff` is for coordinators, and the rest ask here.
import server/backend { User }
import ./roles { Role }

pub fn is_coordinator(user: User) -> Bool { user.role >= Role.coordinator.rank() }
