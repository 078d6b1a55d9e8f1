import tasks
import test_tabs { BrowserTab, css }
import server/scenarios { TestClient, kill, start, wait }
import ./account { joined }
import ./farms { Farm, midwinter }
import ./helpers {
  barn_figures, collecting, end_season_on, open_farm, opening, plan_of, recounting, refusal,
  releasing, requesting, reserving, saving, statement_of, undoing,
}
import ./main { play }
import ./people { invited }

test "only the farmer changes the count, and only the farm sees it" with scenarios, test_tabs {
  play(() => {
    _ = open_farm(100)
    (ann, (hal, _)) = (joined("ann"), invited("hal", :farmhand))
    for call in [Server.barn.put_in(5, ""), Server.barn.take_out(5, "")] {
      expect refusal(ann, call).starts_with("Only the farmer can")
      expect refusal(hal, call).starts_with("Only the farmer can")
    }

    expect ann.open_tab("/barn").is_visible("Only the farm can see that.")
    tab = hal.open_tab("/barn")
    expect tab.is_visible("Opening count") and tab.count(css("main button")) == 0
  })
}

test "the count has a limit" with scenarios {
  play(() => {
    farmer = open_farm(1_000_000)
    expect refusal(farmer, Server.barn.put_in(1, "")) == "That's more than any barn holds."
  })
}

test "the farmer adds and takes out bales, and the log says why" with scenarios, test_tabs {
  play(() => {
    tab = open_farm(1_000).open_tab("/barn")
    tab.click("Add bales")
    tab.type("Bales", "250")
    tab.click("Add")
    tab.click("Take out bales")
    tab.type("Bales", "0")
    tab.type("Reason", "Roof leak")
    tab.click("Take out")
    expect tab.is_visible("Enter a number of bales from 1 to 1,000,000.")
    tab.type("Bales", "30")
    tab.click("Take out")

    expect tab.texts(css(".stats dd"))[0] == "1,220"
    expect tab.texts(css("#stock-log li")) == [
      "Roof leak Mar 1 · Farmer −30",
      "Added Mar 1 · Farmer +250",
      "Opening count Mar 1 · Farmer +1,000",
    ]
  })
}

test "the farmer extends a season that has ended, and later opens the next"
    with scenarios, test_tabs {
  play(() => {
    farmer = open_farm(100, "2027-03-01")
    wait(24h)
    tab = farmer.open_tab("/barn")
    expect tab.is_visible("The season ended on Mar 1, 2027.")
    tab.click("Edit season")
    tab.type("Season ends on", "2027-03-02")
    tab.type("Notice for owners", "Last call")
    tab.click("Save")
    expect tab.is_visible("The season ends today.") and tab.is_visible("Last call")
    expect not tab.is_visible("Open the season")
    tab.close()

    wait(24h)
    next = farmer.open_tab("/barn")
    expect next.is_visible(
      "Opening it puts this season's order book away. Uncollected reservations lapse."
    )
    next.type("Bales in the barn", "700")
    next.type("Season ends on", "2028-04-30")
    next.click("Open the season")
    expect next.texts(css(".stats dd"))[0] == "700" and next.count(css("#stock-log li")) == 1
  })
}

// ## Recounts

// Each line's count and difference, with the newest first.
fn log_of(farmer: TestClient) -> List<(Int?, Int)> {
  farmer.send(Server.barn.summary()).log.map(entry => (entry.counted, entry.change))
}

test "a recount sets the barn's count, and logs the difference" with scenarios {
  play(() => {
    farmer = midwinter().farmer
    (bales, difference, free) =
      each((850, -30, 740), (880, 0, 770), (110, -770, 0), (999_880, 999_000, 999_770))
    farmer.send(recounting(farmer, bales))
    expect barn_figures(farmer) == (bales, 110, free)
    expect log_of(farmer) == [(some(bales), difference), (none, 1_000)]
  })
}

test "a recount can't take a season's stock past its limit" with scenarios {
  play(() => {
    farmer = midwinter().farmer
    expect refusal(farmer, recounting(farmer, each(999_881, 1_000_000)))
      == "With the 120 collected, that's more than a season's stock may be. Enter at most 999,880."
    expect barn_figures(farmer) == (880, 110, 770) and log_of(farmer).size == 1
  })
}

test "a recount that finds fewer bales than are reserved waits for some to be released"
    with scenarios {
  play(() => {
    Farm { farmer, bo, .. } = midwinter()
    for (bales, short) in [(109, 1), (0, 110)] {
      expect refusal(farmer, recounting(farmer, bales))
        == "That's fewer than the 110 reserved and not collected. "
          + "Release {short} from owners' reservations first."
    }

    expect barn_figures(farmer) == (880, 110, 770) and log_of(farmer).size == 1
    call = recounting(farmer, 109)
    farmer.send(releasing(bo, 1))
    farmer.send(call)
    expect barn_figures(farmer) == (109, 109, 0)
  })
}

test "only the farmer recounts, and a refusal doesn't tell anyone else the count" with scenarios {
  play(() => {
    Farm { farmer, hal, ann, .. } = midwinter()
    guess = Server.barn.recount(Seen.of(Stock { season: 1, in_barn: each(880, 881) }), 850, "")
    for client in [hal, ann] {
      expect refusal(client, guess) == "Only the farmer can change the season or the count."
    }

    expect log_of(farmer).size == 1
  })
}

test "a recount is refused once the barn's count has changed" with scenarios {
  play(() => {
    Farm { farmer, hal, bo, .. } = midwinter()
    late = recounting(farmer, 870)
    match each(0..3) {
      0 => hal.send(collecting(bo))
      1 => farmer.send(Server.barn.put_in(5, ""))
      else => farmer.send(recounting(farmer, 850))
    }

    before = farmer.send(Server.barn.summary())
    expect farmer.send(late) fails e and e.code == "changed_elsewhere"
    expect farmer.send(Server.barn.summary()) == before
  })
}

test "a recount from last season doesn't change the next, even if it opens with as many bales"
    with scenarios {
  play(() => {
    farmer = open_farm(40, "2027-03-01")
    late = recounting(farmer, 0)
    wait(24h)
    farmer.send(opening("2028-04-30", bales: 40))
    expect farmer.send(late) fails e and e.code == "changed_elsewhere"
    farmer.send(recounting(farmer, 39))
    expect log_of(farmer) == [(some(39), -1), (none, 40)]
  })
}

test "a recount races a pickup and a reservation, and loses neither" with scenarios {
  play(() => {
    Farm { farmer, hal, ann, bo } = midwinter()
    racers = [
      farmer.new_call(recounting(farmer, 150)),
      hal.new_call(collecting(bo)),
      ann.new_call(reserving(ann, 50)),
    ]

    replies = simulate(only: [], () => tasks.map_index(racers.size, i => racers[i].send()))
    (recounted, reserved) = (replies[0].status() == 200, replies[2].status() == 200)
    expect replies.all(reply => reply.status() < 500) and replies[1].status() == 200

    // The recount is only saved if it comes first, and then Ann's 50 aren't there.
    expect recounted != reserved
    expect barn_figures(farmer) == (if recounted { (130, 90, 40) } else { (860, 140, 720) })
  })
}

fn open_recount(farmer: TestClient) -> BrowserTab {
  tab = farmer.open_tab("/barn")
  tab.click("Recount")
  tab
}

fn save_count(tab: BrowserTab, bales: Str, reason: Str = "") {
  tab.type("Bales counted", bales)
  tab.type("Reason", reason)
  tab.click("Save")
}

fn shown_figures(tab: BrowserTab) -> List<Text> { tab.texts(css(".stats dd")) }

fn shown_log(tab: BrowserTab) -> List<Text> { tab.texts(css("#stock-log li")) }

const opening_line = "Opening count Mar 1 · Farmer +1,000"

test "everyone sees a recount, which changes nobody's hay and outlasts a restart"
    with scenarios, test_tabs {
  play(() => {
    Farm { farmer, hal, ann, bo } = midwinter()
    _ = bo.send(saving(bo, plan_of("02-01", 40, 3.5)))
    before = (statement_of(ann), statement_of(bo), farmer.get("/loads.csv").body)
    (anns, hals, tab) = (ann.open_tab("/"), hal.open_tab("/barn"), open_recount(farmer))
    expect tab.is_visible("The book has 880 bales in the barn.")
    save_count(tab, "850", "Roof leak")
    expect tab.count(css("dialog")) == 0
    wait(3s)

    if each(false, true) {
      kill()
      start([])
      for screen in [copy tab, copy hals, copy anns] { screen.reload() }
    }

    for screen in [copy tab, copy hals] {
      expect shown_figures(screen) == ["850", "110", "740"]
      expect shown_log(screen) == ["Counted 850 bales Roof leak Mar 1 · Farmer −30", opening_line]
    }

    expect not hals.is_visible("Recount") and anns.is_visible("The barn has 740 bales free.")
    expect (statement_of(ann), statement_of(bo), farmer.get("/loads.csv").body) == before
    expect statement_of(bo).requested == 20
  })
}

test "pickups and undos go on from the recounted figure" with scenarios, test_tabs {
  play(() => {
    Farm { farmer, hal, bo, .. } = midwinter()
    tab = open_recount(farmer)
    save_count(tab, "900")
    expect shown_figures(tab) == ["900", "110", "790"]

    hal.send(collecting(bo))
    wait(3s)
    expect shown_figures(tab) == ["880", "90", "790"]

    hal.send(undoing(bo))
    wait(3s)
    expect shown_figures(tab) == ["900", "110", "790"]
    expect shown_log(tab) == ["Counted 900 bales Mar 1 · Farmer +20", opening_line]
  })
}

test "a count that matches the book is logged once, even if its reply is lost"
    with scenarios, test_tabs {
  play(() => {
    tab = open_recount(midwinter().farmer)
    tab.set_network(each(:ok, :lost_reply(1)))
    save_count(tab, "880")
    wait(1m)
    expect shown_figures(tab) == ["880", "110", "770"]
    expect shown_log(tab) == ["Counted 880 bales Mar 1 · Farmer 0", opening_line]
  })
}

test "the form says why a recount is refused, and adds no line" with scenarios, test_tabs {
  play(() => {
    farmer = midwinter().farmer
    (tab, out_of_range) =
      (open_recount(farmer), "Enter a whole number of bales from 0 to 1,000,000.")
    for (bales, letters, reason) in [
      ("", 0, "This is required."),
      ("-1", 0, out_of_range),
      ("2.5", 0, "Enter a whole number."),
      ("1,000,001", 0, out_of_range),
      ("850", 501, "Keep this to 500 characters."),
      (
        "999,881",
        0,
        "With the 120 collected, that's more than a season's stock may be. Enter at most 999,880.",
      ),
      (
        "100",
        0,
        "That's fewer than the 110 reserved and not collected. Release 10 from owners' reservations first.",
      ),
    ] {
      save_count(tab, bales, "é".repeat(letters))
      expect tab.texts(css(".field-error")) == [reason] and log_of(farmer).size == 1
    }

    longest = "é".repeat(500)
    save_count(tab, "999,880", longest)
    expect shown_figures(tab) == ["999,880", "110", "999,770"]
    expect shown_log(tab)[0] == "Counted 999,880 bales {longest} Mar 1 · Farmer +999,000"
  })
}

test "a pickup while the form is open stops the save once, and the form shows the new figure"
    with scenarios, test_tabs {
  play(() => {
    Farm { farmer, hal, bo, .. } = midwinter()
    tab = open_recount(farmer)
    hal.send(collecting(bo))
    wait(each(0s, 3s, 15m))  // At first, the page hasn't heard of it.
    save_count(tab, "870")
    expect tab.has_text(css("dialog"), "this has changed since you")
    expect tab.is_visible("The book has 860 bales in the barn.") and log_of(farmer).size == 1

    save_count(tab, "850")
    expect shown_log(tab) == ["Counted 850 bales Mar 1 · Farmer −10", opening_line]
  })
}

test "what leaves the barn's count alone doesn't make the form stale" with scenarios, test_tabs {
  play(() => {
    Farm { farmer, ann, bo, .. } = midwinter()
    tab = open_recount(farmer)
    bo.send(reserving(bo, 50))
    _ = ann.send(requesting(ann, 5))
    farmer.send(recounting(farmer, 880))
    end_season_on(farmer, "2027-03-01")
    wait(each(0s, 3s, 24h))
    save_count(tab, "870")
    expect shown_figures(tab) == ["870", "160", "710"]
  })
}

test "a pickup before the form is opened doesn't make it stale" with scenarios, test_tabs {
  play(() => {
    Farm { farmer, hal, bo, .. } = midwinter()
    tab = farmer.open_tab("/barn")
    hal.send(collecting(bo))
    wait(3s)
    tab.click("Recount")
    save_count(tab, "870")
    expect shown_figures(tab) == ["870", "90", "780"]
  })
}

test "the farmer counts an empty barn after the season's last day" with scenarios, test_tabs {
  play(() => {
    farmer = open_farm(40, "2027-03-01")
    wait(24h)
    tab = open_recount(farmer)
    save_count(tab, "0")
    expect shown_figures(tab) == ["0", "0", "0"]
    expect shown_log(tab)[0] == "Counted 0 bales Mar 2 · Farmer −40"
  })
}
