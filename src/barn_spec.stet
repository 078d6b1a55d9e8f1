// What the barn holds and owes. The claims on `summary` and `recount` are in these terms. They use
// none of their helpers, or one slip would change both.
part of barn

spec fn bales_in_barn(db: State) -> Int {
  season = db.seasons.row(db.season_number) else return 0
  season.stocked - collected_in(db.reservations.contents(), db.season_number)
}

spec fn bales_owed(db: State) -> Int {
  season = db.seasons.row(db.season_number) else return 0
  season.reserved - collected_in(db.reservations.contents(), db.season_number)
}

spec fn collected_in(rows: SpecMap<(Int, Text), Private<Reservation>>, season: Int) -> Int {
  rows.entry_list()
    .sum(row => if row.key.0 == season { access.inside(row.value)?.collected else 0 } else { 0 })
}

// Adding up a season's reservations by owner misses no row, and counts none twice.
proof fn counts_each_once(
  by_owner: SpecMap<Text, Reservation>,
  rows: SpecMap<(Int, Text), Private<Reservation>>,
  season: Int,
) {
  require every owner: Text {
    by_owner.get(owner) == access.inside(rows.get((season, owner)))
  }

  decreases by_owner.size()
  claim by_owner.entry_list().sum(entry => entry.value.collected) == collected_in(rows, season)

  if by_owner.entry_list().first() is some(first) {
    counts_each_once(by_owner.without(first.key), rows.without((season, first.key)), season)
  }
}
