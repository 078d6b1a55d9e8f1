// These tests break each rule on purpose. The mutations never do, so nothing else would notice if a
// rule were weakened or removed.
import ./records { Terms }
import ./seasons { day }

fn season_until(last_day: Str) -> Season {
  Season { terms: Terms { ends_on: day(last_day), notice: "" }, zone: "UTC" }
}

// The farm is in its second season.
fn sample() -> State {
  var db = State { season_number: 2 }
  db.seasons.insert(1, season_until("2026-04-30"))
  db.seasons.insert(2, season_until("2027-04-30"))
  add_stock(edit db, "first", 100)
  db
}

fn stock_entry(change: Int) -> StockEntry {
  StockEntry { season: 2, day: day("2027-03-01"), change, note: "", author_id: "fay" }
}

fn add_stock(edit db: State, id: Str, change: Int) {
  db.stock_log.insert((2, id), stock_entry(change))
  _ = db.seasons.update(2, season => { season.stocked += change })
}

// Returns the name of the rule that this edit of the sample breaks, or "" if it breaks none.
fn broken(user_id: Str, role: Role, make_edit: fn(edit State)) -> Text {
  before = sample()
  var after = copy before, tx = saved_state.fake_tx(user_id, Moment.epoch(), role.rank())
  make_edit(edit after)
  saved_state.run_rules(before, after, edit tx)
  if tx.broken_rule is some(rule) { "{rule.text()}" } else { "" }
}

test "only the farm can set someone else's name" {
  rule = "only the farm can set someone else's name"
  expect broken("ann", :owner, db => db.names.put("ann", "Ann")) == ""
  expect broken("bo", :farmhand, db => db.names.put("ann", "Ann")) == ""
  expect broken("bo", :owner, db => db.names.put("ann", "Ann")) == rule
}

fn extend_season(edit db: State, number: Int) {
  _ = db.seasons.update(number, season => { season.terms.ends_on = day("2027-05-15") })
}

test "only the farmer runs the barn" {
  (rule, role) = ("only the farmer runs the barn", each(Role.owner, Role.farmhand))
  expect broken("fay", :farmer, db => extend_season(edit db, 2)) == ""
  expect broken("bo", role, db => extend_season(edit db, 2)) == rule
  expect broken("bo", role, db => { db.season_number = 3 }) == rule
  expect broken("bo", role, db => add_stock(edit db, "more", 5)) == rule
}

test "an earlier season never changes" {
  rule = "an earlier season never changes"
  expect broken("fay", :farmer, db => extend_season(edit db, 1)) == rule
  expect broken("fay", :farmer, db => { db.season_number = 1 }) == rule
}

test "history is never rewritten" {
  rule = "history is never rewritten"
  reworded = StockEntry { ..stock_entry(100), note: "Something else" }
  expect broken("fay", :farmer, db => db.stock_log.put((2, "first"), reworded)) == rule
}

test "the barn's stock is the sum of its log" {
  rule = "the barn's stock is the sum of its log"
  expect broken("fay", :farmer, db => add_stock(edit db, "more", 5)) == ""
  expect broken("fay", :farmer, db => db.stock_log.put((2, "more"), stock_entry(5))) == rule
}
