// Proves that an owner who asks about other people's hay is refused, in a way that tells them
// nothing. Nothing calls this code. Add a case to `Question` for each new query that shows owners'
// hay.
import calls { CallError }
import server/backend { Now, User }
import ./access { Addresses }
import ./barn
import ./load_sheet
import ./order_book
import ./roles { Role }
import ./state { State }
import ./statements

pub type Question =
  | statement(owner_id: Text)
  | order_book
  | pickups
  | barn_summary
  | doubtful_recount
  | sheet(season: Int?)

fn ask(user: User, db: State, addresses: Addresses, now: Now, question: Question) {
  match question {
    :statement(owner_id) => _ = statements.read_statement(user, db, addresses, now, owner_id)
    :order_book => _ = order_book.read_entries(user, db, addresses, now)
    :pickups => _ = order_book.read_pickups(user, db, addresses, now)
    :barn_summary => _ = barn.summary(user, db)
    :doubtful_recount => _ = barn.doubtful_recount(user, db)
    :sheet(season) => _ = load_sheet.contents(user, db, season)
  }
}

fn refusal(
  user: User,
  db: State,
  addresses: Addresses,
  now: Now,
  question: Question,
) -> CallError? {
  ask(user, db, addresses, now, question) catch failure {
    return if failure is CallError(refused) { refused } else { none }
  }

  none
}

// The refusal is the same for any two states of the store, so it can't depend on what's saved. This
// doesn't ask access.stet who the user is, or a slip there would change the claim too.
pub fn prying_tells_nothing(
  user: User,
  one: State,
  other: State,
  addresses: Addresses,
  now: Now,
  question: Question,
) -> ProofOnly<Bool> fails nothing {
  claim result

  is_own = question is :statement(owner_id) and owner_id == user.id
  if is_own or user.role >= Role.farmhand.rank() { return proof_only(true) }

  (first, second) =
    (refusal(user, one, addresses, now, question), refusal(user, other, addresses, now, question))
  proof_only(first is not none and identical(first, second))
}
