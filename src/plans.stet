// Saving and removing a feeding plan, in which an owner says what they have at home and feed.
import calls { Edit, Seen }
import time { Date }
import server/backend { Tx }
import server/private_rows { Private }
import ./access { Addresses, Caller }
import ./account { Contact }
import ./loads
import ./records { Plan, SavedPlan }
import ./state { State }

// Which plan someone saw when they chose to change it. `revision` is none if there wasn't one.
pub data Version { season: Int, owner_id: Text, revision: Text? }

pub data Signature { author: Contact, day: Date }

// An owner's plan as their screen shows it. `plan` and `last_saved` are none if they have none.
pub data Planning { version: Version, plan: Plan?, last_saved: Signature?, may_change: Bool }

pub fn planning(db: State, caller: Caller, addresses: Addresses, owner_id: Str) -> Planning {
  saved = access.plan(db, caller, owner_id, :see_hay)
  Planning {
    version: Version { season: db.season_number, owner_id, revision: saved?.revision },
    plan: saved?.plan,
    last_saved: saved.map(it => Signature {
      author: Contact(db, addresses, it.author_id),
      day: it.saved_on,
    }),
    may_change: caller.may(:change_plan, owner_id),
  }
}

export mutation save(
  edit db: State,
  edit tx: Tx,
  seen: Seen<Version>,
  change: Edit<Plan?>,
) -> Plan? {
  plan = change.over(plan_to_change(db, tx, seen)) else fail calls.invalid("Fill in the plan.")
  today = db.season().today(tx.now)
  check_days(plan, today)

  (owner_id, revision) = (seen.value.owner_id, tx.new_id())
  saved = SavedPlan { plan, author_id: tx.user_id, saved_on: today, revision }
  db.plans.put((db.season_number, owner_id), Private(owner_id, saved))
  plan
}

export mutation remove(edit db: State, edit tx: Tx, seen: Seen<Version>) {
  if plan_to_change(db, tx, seen) is none { fail calls.invalid("There's no plan to remove.") }
  db.plans.remove((db.season_number, seen.value.owner_id))
}

fn plan_to_change(db: State, tx: Tx, seen: Seen<Version>) -> Plan? {
  owner_id = seen.value.owner_id
  saved = access.plan(db, access.writer(tx), owner_id, :change_plan)
  seen.check_unchanged(Version { season: db.season_number, owner_id, revision: saved?.revision })
  if db.season().has_ended(tx.now) { fail calls.invalid("The season has ended.") }
  if not db.reservations.has((db.season_number, owner_id)) {
    fail calls.invalid("Only someone who has reserved hay this season can have a plan.")
  }

  saved?.plan
}

fn check_days(plan: Plan, today: Date) {
  loads.check_recent_day(plan.counted_on, today, field: "counted_on")
  for i, change in plan.changes {
    (earlier, field) = (plan.changes[..i], "changes[{i}].day")
    if change.day <= plan.counted_on {
      fail calls.invalid(
        "A change has to come after the count's day. "
          + "If you feed this now, enter it under Bales fed a week, and remove the change.",
        field: field,
      )
    }

    if earlier.any(other => other.day == change.day) {
      fail calls.invalid("There's already a change on that day.", field: field)
    }

    // The page never sends this, and couldn't draw it for the farm.
    if earlier.any(other => other.id == change.id) {
      fail calls.invalid("Two changes have the same id.")
    }
  }
}
