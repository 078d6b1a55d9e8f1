// Who may see and do what. Queries and mutations ask here, and don't test the user themselves.
import calls
import server/backend { Tx, User }
import ./roles { Role }

// Who is asking. Only this module can make one, so nobody can ask as someone else.
pub check Caller { pub readonly id: Text, role: Role }

pub fn viewer(user: User) -> Caller { Caller { id: user.id, role: roles.with_rank(user.role) } }

// A mutation's caller comes from its Tx, since that's whom `State.rules` is about.
pub fn writer(tx: Tx) -> Caller { Caller { id: tx.user_id, role: roles.with_rank(tx.role) } }

pub type Action = see_book | run_barn

// The first row that matches wins.
table refusal(action: Action, role: Role) -> Str? {
  _         | :farmer   => none
  :run_barn | _         => "Only the farmer can change the season or the barn's count."
  _         | :farmhand => none
  :see_book | _         => "Only the farm can see that."
}

pub fn Caller.may(self, action: Action) -> Bool { refusal(action, @role) is none }

pub fn Caller.permit(self, action: Action) {
  if refusal(action, @role) is some(reason) { fail calls.forbidden(reason) }
}
