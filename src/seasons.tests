import test_tabs
import server/scenarios { wait }
import ./account { joined, signed_in }
import ./helpers { day, open_farm, opening, overview, refusal }
import ./main { play }
import ./people { invited }

test "only the farmer opens a season, and only one at a time" with scenarios {
  play(() => {
    for client in [joined("ann"), invited("hal", :farmhand).0] {
      expect refusal(client, opening("2027-04-30")).starts_with("Only the farmer can")
    }

    farmer = signed_in("farmer")
    farmer.send(opening("2027-04-30"))
    expect refusal(farmer, opening("2028-04-30")) == "A season is already open."
  })
}

test "a season needs a real time zone, and an end within 18 months" with scenarios {
  play(() => {
    farmer = signed_in("farmer")
    expect refusal(farmer, opening("2027-02-28")) == "That day has already passed."
    expect refusal(farmer, opening("2028-09-02")) == "Choose a day within the next 18 months."
    expect refusal(farmer, opening("2027-04-30", "Mars/Olympus")).contains("time zone")
    farmer.send(opening(each("2027-03-01", "2028-09-01")))
  })
}

test "a season lasts until midnight at the farm" with scenarios {
  play(() => {
    farmer = signed_in("farmer")
    farmer.send(opening("2027-03-01", "America/Denver"))
    wait(21h)  // It's now 06:00 on March 2 in UTC, and 23:00 on March 1 in Denver.
    expect overview(farmer).today == day("2027-03-01") and not overview(farmer).has_ended
    wait(1h)
    expect overview(farmer).has_ended
  })
}

test "only the farmer changes the terms, and not from a form that's out of date" with scenarios {
  play(() => {
    farmer = open_farm(100)
    terms = overview(farmer).terms
    later = Edit.of(terms, Terms { ..terms, ends_on: day("2027-05-15") })
    too_early = Edit.of(terms, Terms { ..terms, ends_on: day("2027-02-28") })
    for client in [joined("ann"), invited("hal", :farmhand).0] {
      expect refusal(client, Server.seasons.set_terms(1, later)).starts_with("Only the farmer can")
    }

    expect refusal(farmer, Server.seasons.set_terms(1, too_early)) == "That day has already passed."
    expect refusal(farmer, Server.seasons.set_terms(0, later)).starts_with("A new season")
    expect farmer.send(Server.seasons.set_terms(1, later)).ends_on == day("2027-05-15")
    stale = Edit.of(terms, Terms { ..terms, ends_on: day("2027-06-01") })
    expect farmer.send(Server.seasons.set_terms(1, stale)) fails e and e.code == "changed_elsewhere"
  })
}

test "an owner waits for the farmer to open the season" with scenarios, test_tabs {
  play(() => {
    (ann, farmer) = (joined("ann").open_tab("/"), signed_in("farmer").open_tab("/"))
    expect ann.is_visible("The farmer hasn't opened a season yet. Check back soon.")

    farmer.type("Bales in the barn", "500")
    farmer.type("Season ends on", "2026-04-30")
    farmer.click("Open the season")
    expect farmer.is_visible("That day has already passed.")
    farmer.type("Season ends on", "2027-04-30")
    farmer.click("Open the season")
    wait(3s)
    expect ann.is_visible("The season ends on Apr 30, 2027, in 60 days.")
  })
}

test "the farm's time zone is that of the farmer's device" with scenarios, test_tabs {
  play(() => {
    tab = test_tabs.open_blank_tab()
    tab.set_time_zone("Pacific/Honolulu")
    tab.visit("/")
    account.sign_in_by_form(tab, "farmer", "a-password")
    tab.type("Bales in the barn", "500")
    tab.type("Season ends on", "2027-04-30")
    tab.click("Open the season")
    expect tab.is_visible("Sunday, February 28, 2027")
  })
}
