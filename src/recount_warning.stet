// Whether to ask the farm to count again, since the book can't know what a recount allowed for.
part recount_warning_spec

import time { Date }
import ./access { Caller }
import ./state { State }

// Gives the latest recount's day, if a pickup that it may have allowed for has changed since.
pub fn find_doubtful_recount(db: State, caller: Caller) -> Date? {
  claim if succeeds and every id: Text { recount_day(db, id) is none } { result is none }
  claim if succeeds {
    every id: Text {
      if recount_day(db, id) is some(day) and is_latest_recount(db, id) {
        result
          == if was_undone_since(db, id, day) or was_marked_since(db, id, day) {
            some(day)
          } else {
            none
          }
      }
    }
  }

  caller.permit(:see_book)
  (id, day) = try latest_recount(db)
  if has_late_undo(db, caller, id, day) or has_late_marking(db, caller, id, day) {
    day
  } else {
    none
  }
}

// Gives its id and its day.
fn latest_recount(db: State) -> (Text, Date)? {
  claim if result is none {
    every id: Text { recount_day(db, id) is none }
  }

  claim if result is some((id, day)) { recount_day(db, id) == day and is_latest_recount(db, id) }

  log = db.stock_log.all().under(db.season_number).to_list()
  recounts = log.filter(((_, entry)) => entry.counted is not none)
  (key, latest) = try recounts.max_by(((key, _)) => key.1[..])
  prove every id: Text {
    if recount_day(db, id) is not none {
      any row in recounts { row.0.1 == id }
    }
  }

  (key.1, latest.day)
}

fn has_late_undo(db: State, caller: Caller, recount_id: Text, day: Date) -> Bool {
  claim if succeeds { result == was_undone_since(db, recount_id, day) }

  access.all_undos(db, caller).any(((_, undo)) => undo.id > recount_id and undo.pickup.day <= day)
}

// This doesn't find a pickup that has been undone again, but `has_late_undo` does.
fn has_late_marking(db: State, caller: Caller, recount_id: Text, day: Date) -> Bool {
  claim if succeeds { result == was_marked_since(db, recount_id, day) }

  owners = access.all_reservations(db, caller, db.season_number)
  for owner_id, _ in owners {
    invariant every earlier: Text {
      if owners.has(earlier) and not _rest.has(earlier) {
        not was_own_marked_since(db, earlier, recount_id, day)
      }
    }

    is_found = access.loads(db, caller, db.season_number, owner_id).any((id, load) => {
      load.pickup() is some(pickup) and pickup.day < day and load.was_marked_after(id, recount_id)
    })

    if is_found { return true }
  }

  false
}
