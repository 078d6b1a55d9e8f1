// When a recount is in doubt. The claims on `find_doubtful_recount` are in these terms. They use
// none of its helpers, or one slip would change both.
part of recount_warning

spec fn recount_day(db: State, id: Text) -> Date? {
  entry = try db.stock_log.row((db.season_number, id))
  if entry.counted is none { none } else { entry.day }
}

spec fn is_latest_recount(db: State, id: Text) -> Bool {
  every other: Text { other <= id or recount_day(db, other) is none }
}

spec fn was_undone_since(db: State, recount_id: Text, day: Date) -> Bool {
  any key: (Int, Text, Text, Int) {
    key.0 == db.season_number
      and access.inside(db.undos.row(key)) is some(undo)
      and undo.id > recount_id
      and undo.pickup.day <= day
  }
}

spec fn was_marked_since(db: State, recount_id: Text, day: Date) -> Bool {
  any owner_id: Text {
    db.reservations.has((db.season_number, owner_id))
      and was_own_marked_since(db, owner_id, recount_id, day)
  }
}

spec fn was_own_marked_since(db: State, owner_id: Text, recount_id: Text, day: Date) -> Bool {
  any id: Text {
    access.inside(db.loads.row((db.season_number, owner_id, id))) is some(load)
      and load.status is :collected(pickup)
      and (load.marking_id else id) > recount_id
      and pickup.day < day
  }
}
