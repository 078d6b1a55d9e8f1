// Longer scenes, which follow a few people across several screens. Unless one says otherwise, today
// is March 1, the season ends on April 30, the barn opened with 1,000 bales, and Ann has reserved
// 100.
import test_tabs { BrowserTab, css, in_row }
import time
import server/scenarios { TestClient, wait }
import ./account { join_by_form, signed_in }
import ./barn
import ./farms { feeding_one_a_day, planner }
import ./helpers {
  day, end_season_on, gist, id_of, open_farm, owner_with, plan_of, recording, recounting, refusal,
  rename, requesting, rows_of, saving, undoing,
}
import ./main { play }
import ./people { invited }
import ./records { Plan }

with scenarios, test_tabs

const cold_snap: Str = "Keep a few in case of a late cold snap."
const not_collected_ones: Str = "Bales that have been requested or collected can't be released."
const not_those_at_home: Str = "Bales that are at home or have been requested can't be released."

// What the forecast says about releasing, and then its buttons.
fn advice(tab: BrowserTab) -> List<Text> {
  said = [cold_snap, not_collected_ones, not_those_at_home].filter(line => tab.is_visible(line))
  said.map(line => Text(line)) + tab.texts(css("#forecast button"))
}

test "an owner is told how much of her surplus she can release, and a farmhand only sees it" {
  play(() => {
    ann = feeding_one_a_day(open_farm(1_000), "ann", 200)
    (tab, hals) = (ann.open_tab("/"), invited("hal", :farmhand).0.open_tab("/owners/{id_of(ann)}"))
    expect gist(tab) == ["100 bales to spare"] and advice(tab) == [cold_snap, "Release 100 bales"]
    expect gist(hals) == ["100 bales to spare"] and advice(hals).is_empty()

    _ = ann.send(requesting(ann, 50, "2027-03-06"))
    expect gist(tab) == ["100 bales to spare"]
    expect advice(tab) == [not_collected_ones, "Release 90 bales"]
    expect gist(hals) == ["100 bales to spare"] and advice(hals).is_empty()

    _ = ann.send(saving(ann, plan_of("03-01", 21, 7)))
    expect gist(tab)[0] == "100 bales to spare"
    expect advice(tab) == [not_those_at_home, "Release 90 bales"]
    expect gist(hals)[0] == "100 bales to spare" and advice(hals).is_empty()
  })
}

test "undoing a pickup from before a plan's count withholds the release until it's canceled" {
  play(() => {
    (farmer, (hal, _), ann) = (open_farm(1_000), invited("hal", :farmhand), owner_with("ann", 100))
    hal.send(recording(ann, 20, "2027-02-19"))
    _ = ann.send(saving(ann, plan_of("02-22", 18, 7)))
    tab = ann.open_tab("/")
    expect gist(tab)[1..] == ["11 bales at home today", "Next load needed by Mar 12"]
    expect advice(tab) == [cold_snap, "Release 30 bales"]

    hal.send(undoing(ann))
    expect gist(tab) == ["50 bales to spare", "11 bales at home today", "Next load needed by Apr 1"]
    expect tab.texts(css("#loads .badge")) == ["Overdue"] and advice(tab).is_empty()
    expect tab.has_text(css("#forecast .warning"), "due before this count is still waiting")
    expect farmer.open_tab("/owners").texts(css("tbody .badge")) == ["Plan", "50 to spare"]

    tab.click("Cancel")
    tab.click("Cancel the load")
    expect gist(tab)[2] == "Next load needed by Mar 12"
    expect advice(tab) == [cold_snap, "Release 50 bales"]
    expect tab.count(css("#forecast .warning")) == 0
  })
}

fn latest_collected(tab: BrowserTab) -> List<Int> {
  tab.texts(css("#collected li strong")).map(bales => bales.cut(' ').0.to_int() else never)
}

test "a load that's undone leaves the latest collected, and heads them once it's marked again" {
  play(() => {
    (_, (hal, _), ann) = (open_farm(1_000), invited("hal", :farmhand), owner_with("ann", 200))
    for bales in 1..=16 { hal.send(recording(ann, bales, "2027-03-01")) }
    tab = hal.open_tab("/pickups")
    expect latest_collected(tab) == [16, 15, 14, 13, 12, 11, 10, 9, 8, 7, 6, 5, 4, 3, 2]

    tab.click(in_row("10 bales", "Undo"))
    tab.click("Undo the pickup")
    expect latest_collected(tab) == [16, 15, 14, 13, 12, 11, 9, 8, 7, 6, 5, 4, 3, 2, 1]

    tab.click("Mark collected")
    expect latest_collected(tab) == [10, 16, 15, 14, 13, 12, 11, 9, 8, 7, 6, 5, 4, 3, 2]
  })
}

fn expect_barn(hal: TestClient, pickups: BrowserTab, in_barn: Int, doubted: Str? = none) {
  wait(3s)
  expect hal.send(Server.barn.summary()).in_barn == in_barn
  expect pickups.count(css("main .warning")) == (if doubted is none { 0 } else { 1 })
  if doubted is some(date) {
    expect pickups.has_text(css("main .warning"), "recount of {date},")
  }
}

test "an open Pickups screen follows the warning through two recounts" {
  set_time_limit(5m)
  play(() => {
    (farmer, (hal, _), ann) = (open_farm(1_000), invited("hal", :farmhand), owner_with("ann", 100))
    _ = ann.send(requesting(ann, 10, "2027-03-01"))
    _ = ann.send(requesting(ann, 20, "2027-03-02"))
    wait(24h)
    farmer.send(recounting(farmer, 990))
    tab = hal.open_tab("/pickups")
    tab.click(in_row("20 bales", "Mark collected"))
    expect_barn(hal, tab, 970)

    tab.click("Mark collected")
    tab.type("Collected on", "2027-03-01")
    tab.click("Save")
    expect_barn(hal, tab, 960, doubted: "Mar 2")

    wait(24h)
    farmer.send(recounting(farmer, 970))
    expect_barn(hal, tab, 970)

    tab.click(in_row("10 bales", "Undo"))
    tab.click("Undo the pickup")
    expect_barn(hal, tab, 980, doubted: "Mar 3")
  })
}

test "a plan that has grown too old to save still gives a forecast, and can be removed" {
  play(() => {
    (_, ann) = (open_farm(1_000), owner_with("ann", 100))
    _ = ann.send(saving(ann, Plan { ..plan_of("03-01", 300, 7), counted_on: day("2026-09-01") }))
    wait(24h)
    tab = ann.open_tab("/")
    before = gist(tab)
    expect before[..2] == ["158 bales to spare", "118 bales at home today"]

    tab.click("Change the plan")
    tab.type("Bales fed a week", "14")
    tab.click("Save")
    expect tab.texts(css(".field-error")) == ["That's more than 6 months ago."]
    expect tab.attribute("Counted on", "aria-invalid") == "true"
    tab.click("Cancel")
    expect gist(tab) == before

    tab.click("Remove")
    tab.click("Remove the plan")
    expect gist(tab) == ["Too early to tell"]
  })
}

test "moving the season's end earlier leaves a load waiting for a day after it" {
  play(() => {
    (farmer, ann) = (open_farm(1_000), planner("ann", 100, 10))
    _ = ann.send(requesting(ann, 20, "2027-04-20"))
    end_season_on(farmer, "2027-03-31")
    expect farmer.open_tab("/pickups").texts(css("#coming li time b, #coming li p"))
      == ["Apr 20", "20 bales for ann Waiting"]

    tab = ann.open_tab("/")
    expect gist(tab)
      == ["79 bales to spare", "10 bales at home today", "Next load needed by Mar 11"]
    expect advice(tab) == [cold_snap, "Release 79 bales"]
    expect refusal(ann, requesting(ann, 5, "2027-04-01")) == "That's after the season ends."
  })
}

test "a season that has ended has no forecasts, and its download later has an owner's new name" {
  play(() => {
    farmer = open_farm(1_000, "2027-03-01")
    ann = feeding_one_a_day(farmer, "ann", 100)
    wait(24h)
    tab = farmer.open_tab("/owners")
    expect tab.count(css(".stats")) == 0
    expect tab.texts(css("tbody tr")) == ["ann ann@example.com 100 60 0 40"]

    _ = open_farm(1_000)
    rename(ann, "Maple Ridge")
    heading = "Collected on,Owner,Bales,Note,Email"
    expect rows_of(farmer.get("/seasons/1/loads.csv")) == [
      heading,
      "2027-01-21,Maple Ridge,20,,ann@example.com",
      "2027-02-10,Maple Ridge,40,,ann@example.com",
    ]
    expect rows_of(farmer.get("/loads.csv")) == [heading]
  })
}

// The later dates are a year's last day and a leap day.
test "the example in README.md gives its forecast on any date" {
  set_time_limit(5m)
  today = day(each("2027-03-01", "2027-12-31", "2028-02-29"))
  play(() => {
    wait(24h * time.days_between(day("2027-03-01"), today))
    farmer = signed_in("farmer").open_tab("/")
    farmer.type("Bales in the barn", "500")
    farmer.type("Season ends on", "{today.plus_days(60) else never}")
    farmer.click("Open the season")

    ann = test_tabs.open_tab("/", browser: "private")
    join_by_form(ann, "ann")
    ann.type("Bales for the winter", "100")
    ann.click("Reserve")
    ann.click("Request a load")
    ann.type("Bales", "20")
    ann.type("Pickup day", "{today}")
    ann.click("Request")

    wait(5s)
    expect farmer.texts(css("#due li p")) == ["20 bales for ann Today"]
    farmer.click("Mark collected")
    expect gist(ann) == ["Too early to tell"]

    ann.click("Make a plan")
    ann.type("Bales at home", "0")
    ann.type("Bales fed a week", "7")
    ann.click("Save")
    expect gist(ann)[..2] == ["39 bales to spare", "20 bales at home today"]
    expect ann.texts(css("#forecast button")) == ["Release 39 bales"]
  })
}
