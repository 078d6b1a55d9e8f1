import test_tabs { css }
import server/scenarios { wait }
import ./account { joined }
import ./main { play }
import ./people { invited }
import ./seasons { open_farm, refusal }

test "only the farmer changes the count, and only the farm sees it" with scenarios, test_tabs {
  play(() => {
    _ = open_farm(100)
    (ann, (hal, _)) = (joined("ann"), invited("hal", :farmhand))
    for call in [Server.barn.put_in(5, ""), Server.barn.take_out(5, "")] {
      expect refusal(ann, call).starts_with("Only the farmer can")
      expect refusal(hal, call).starts_with("Only the farmer can")
    }

    expect ann.open_tab("/barn").is_visible("Only the farm can see that.")
    tab = hal.open_tab("/barn")
    expect tab.is_visible("Opening count") and tab.count(css("main button")) == 0
  })
}

test "the count has a limit" with scenarios {
  play(() => {
    farmer = open_farm(1_000_000)
    expect refusal(farmer, Server.barn.put_in(1, "")) == "That's more than any barn holds."
  })
}

test "the farmer adds and takes out bales, and the log says why" with scenarios, test_tabs {
  play(() => {
    tab = open_farm(1_000).open_tab("/barn")
    tab.click("Add bales")
    tab.type("Bales", "250")
    tab.click("Add")
    tab.click("Take out bales")
    tab.type("Bales", "0")
    tab.type("Reason", "Roof leak")
    tab.click("Take out")
    expect tab.is_visible("Enter a number of bales from 1 to 1,000,000.")
    tab.type("Bales", "30")
    tab.click("Take out")

    expect tab.texts(css(".stats dd"))[0] == "1,220"
    expect tab.texts(css("#stock-log li")) == [
      "Roof leak Mar 1 · Farmer −30",
      "Added Mar 1 · Farmer +250",
      "Opening count Mar 1 · Farmer +1,000",
    ]
  })
}

test "the farmer extends a season that has ended, and later opens the next"
    with scenarios, test_tabs {
  play(() => {
    farmer = open_farm(100, "2027-03-01")
    wait(24h)
    tab = farmer.open_tab("/barn")
    expect tab.is_visible("The season ended on Mar 1, 2027.")
    tab.click("Edit season")
    tab.type("Season ends on", "2027-03-02")
    tab.type("Notice for owners", "Last call")
    tab.click("Save")
    expect tab.is_visible("The season ends today.") and tab.is_visible("Last call")
    expect not tab.is_visible("Open the season")
    tab.close()

    wait(24h)
    next = farmer.open_tab("/barn")
    expect next.is_visible(
      "Opening it puts this season's order book away. Uncollected reservations lapse."
    )
    next.type("Bales in the barn", "700")
    next.type("Season ends on", "2028-04-30")
    next.click("Open the season")
    expect next.texts(css(".stats dd"))[0] == "700" and next.count(css("#stock-log li")) == 1
  })
}
