// Who may see and do what. Queries and mutations ask here, and don't test the user themselves.
import calls
import server/backend { Tx, User }
import server/members { Members }
import server/private_rows { Private }
import ./records { Adjustment, Load, Reservation, SavedPlan, Undo }
import ./roles { Role }
import ./state { database, max_own_rows, State }

// Who is asking. Only this module can make one, so nobody can ask as someone else.
pub check Caller { pub readonly id: Text, role: Role }

pub fn viewer(user: User) -> Caller { Caller { id: user.id, role: roles.with_rank(user.role) } }

// A mutation's caller comes from its Tx, since that's whom `State.rules` is about.
pub fn writer(tx: Tx) -> Caller { Caller { id: tx.user_id, role: roles.with_rank(tx.role) } }

pub type Action =
  | see_book
  | run_barn
  | see_hay
  | change_reservation
  | change_plan
  | order_loads
  | collect

// `is_own` says that it's the caller's own hay. The first row that matches wins.
table refusal(action: Action, role: Role, is_own: Bool) -> Str? {
  _                        | :farmer   | _    => none
  :run_barn                | _         | _    => "Only the farmer can change the season or the count."
  :change_reservation      | _         | true => none
  :change_reservation      | _         | _    => "Only its owner or the farmer can change a reservation."
  :change_plan             | _         | true => none
  :change_plan             | _         | _    => "Only its owner or the farmer can change a plan."
  _                        | :farmhand | _    => none
  :see_hay or :order_loads | _         | true => none
  :see_hay or :see_book    | _         | _    => "Only the farm can see that."
  :order_loads             | _         | _    => "That isn't your hay."
  :collect                 | _         | _    => "Only the farm can say what was collected."
}

pub fn Caller.may(self, action: Action, owner_id: Str? = none) -> Bool {
  refusal(action, @role, is_own: owner_id == @id) is none
}

// This comes before anything is looked up, so a refusal doesn't give away who has hay.
pub fn Caller.permit(self, action: Action, owner_id: Str? = none) {
  if refusal(action, @role, is_own: owner_id == @id) is some(reason) {
    fail calls.forbidden(reason)
  }
}

// ## How much an owner may add

pub type Addition = load | change

// `saved` is how many of that kind the owner already has this season.
pub fn Caller.check_room(self, addition: Addition, saved: Int) {
  claim succeeds == (@role is not :owner or saved < max_own_rows)

  if @role is not :owner or saved < max_own_rows { return }

  at_limit = "You've reached this season's limit of {max_own_rows.with_commas()}"
  fail calls.invalid(match addition {
    :load => "{at_limit} loads. Ask the farm to add it for you."
    :change => "{at_limit} changes. Ask the farmer to make it for you."
  })
}

// ## Email addresses

// Those that a caller may see. It takes a port to get them, so a query does that before its read.
pub type Addresses { accounts: Frozen<Members>? }

pub fn addresses(user: User) -> Addresses {
  claim (result.accounts is not none) == (user.role >= Role.farmhand.rank())

  Addresses { accounts: if viewer(user).may(:see_book) { database.members() } else { none } }
}

pub fn Addresses.of(self, user_id: Str) -> Text? {
  claim if @accounts is none { result is none }

  accounts = try @accounts
  accounts.get(user_id)?.name
}

// ## Private rows

pub fn read<T: Copy + Owned>(caller: Caller, stored: Private<T>) -> T {
  claim succeeds == (stored.owner == caller.id or caller.role is :farmhand | :farmer)

  caller.permit(:see_hay, stored.owner)
  stored.read(private_rows.read_as(stored.owner)) else never
}

// What a row holds, whoever owns it. Only a claim can call this.
pub spec fn inside<T: Copy>(row: Private<T>?) -> T? {
  stored = try row
  stored.read(private_rows.read_as(stored.owner))
}

// Someone who hasn't reserved this season has a reservation of no bales.
pub fn reservation(db: State, caller: Caller, owner_id: Str, action: Action) -> Reservation {
  caller.permit(action, owner_id)
  if not db.names.has(owner_id) { fail calls.not_found("There's no such person.") }

  season = db.season_number
  stored = db.reservations.get((season, owner_id)) else return Reservation { season }
  found = read(caller, stored)
  if found.season != season { panic("a reservation is saved under its own season") }
  found
}

// Everyone's reservation for a season, by owner.
pub fn all_reservations(db: State, caller: Caller, season: Int) -> Map<Text, Reservation> {
  claim succeeds == (caller.role is :farmhand | :farmer)
  claim if succeeds {
    every owner: Text {
      result.get(owner) == inside(db.reservations.row((season, owner)))
    }
  }

  caller.permit(:see_book)
  rows = db.reservations.all().under(season).to_list()
  Map.of(rows, ((key, stored)) => (key.1, read(caller, stored)))
}

// The newest change comes first.
pub fn history(db: State, caller: Caller, owner_id: Str) -> List<Adjustment> {
  caller.permit(:see_hay, owner_id)
  rows = db.adjustments.all().under((db.season_number, owner_id)).reversed().values()
  rows.map(stored => read(caller, stored))
}

pub fn load(db: State, caller: Caller, owner_id: Str, id: Str, action: Action) -> Load {
  caller.permit(action, owner_id)
  stored = db.loads.get((db.season_number, owner_id, id))
    else fail calls.not_found("That load isn't in this season's book.")

  found = read(caller, stored)
  if found.season != db.season_number or stored.owner != owner_id {
    panic("a load is saved under its own season and owner")
  }

  found
}

// An owner's loads in a season, by id, in the order that they were entered.
pub fn loads(db: State, caller: Caller, season: Int, owner_id: Str) -> Map<Text, Load> {
  claim if succeeds {
    every id: Text {
      result.get(id) == inside(db.loads.row((season, Text(owner_id), id)))
    }
  }

  caller.permit(:see_hay, owner_id)
  rows = db.loads.all().under((season, owner_id)).to_list()
  prove every row in rows {
    row.0 == (season, Text(owner_id), row.0.2) and db.loads.row(row.0) == row.1
  }

  prove every id: Text {
    if db.loads.has((season, Text(owner_id), id)) {
      any row in rows { row.0.2 == id }
    }
  }

  Map.of(rows, ((key, stored)) => (key.2, read(caller, stored)))
}

// The undos of one of this season's loads, with the latest first.
pub fn undos(db: State, caller: Caller, owner_id: Str, load_id: Str) -> List<Undo> {
  caller.permit(:see_hay, owner_id)
  rows = db.undos.all().under((db.season_number, owner_id, load_id)).reversed().values()
  rows.map(stored => read(caller, stored))
}

// All of this season's undos, each with its load's owner, and with the latest first.
pub fn all_undos(db: State, caller: Caller) -> List<(Text, Undo)> {
  claim if succeeds {
    every key: (Int, Text, Text, Int) {
      if key.0 == db.season_number and inside(db.undos.row(key)) is some(undo) {
        any it in result { it.1 == undo }
      }
    }
  }

  claim if succeeds {
    every it in result {
      any key: (Int, Text, Text, Int) {
        key.0 == db.season_number and inside(db.undos.row(key)) == it.1
      }
    }
  }

  caller.permit(:see_book)
  rows = db.undos.all().under(db.season_number).values()
  rows.map(stored => (stored.owner, read(caller, stored))).sorted_by(it => it.1.id[..]).reversed()
}

// An owner's feeding plan for this season, if they have one.
pub fn plan(db: State, caller: Caller, owner_id: Str, action: Action) -> SavedPlan? {
  caller.permit(action, owner_id)
  read(caller, try db.plans.get((db.season_number, owner_id)))
}
