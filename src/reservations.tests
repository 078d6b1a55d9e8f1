import tasks
import test_tabs { css }
import server/scenarios { TestClient, anonymous, wait }
import ./account { joined }
import ./barn
import ./helpers { open_farm, overview, owner_with, refusal, releasing, reserving, statement_of }
import ./main { play }
import ./people { invited }

with scenarios

test "owners reserve up to what the barn holds, and released bales are free again" {
  play(() => {
    _ = open_farm(100)
    (ann, bo) = (owner_with("ann", 70), joined("bo"))
    expect refusal(bo, reserving(bo, 31)) == "The barn has only 30 free now."
    bo.send(reserving(bo, 30))
    expect refusal(bo, reserving(bo, 1)) == "Every bale in the barn is reserved now."

    expect refusal(ann, releasing(ann, 71)).ends_with("That leaves 70.")
    ann.send(releasing(ann, 10))
    bo.send(reserving(bo, 10))
    expect (statement_of(ann).holding.reserved, statement_of(bo).holding.reserved) == (60, 40)
  })
}

test "four owners and the farmer race for 25 released bales, and two of them get 10" {
  play(() => {
    (farmer, ann) = (open_farm(100), owner_with("ann", 100))
    owners = ["bo", "cy", "di", "ed"].map(name => joined(name))
    var claims = owners.map(owner => owner.new_call(reserving(owner, 10)))
    claims.push(farmer.new_call(Server.barn.take_out(10, "")))
    ann.send(releasing(ann, 25))

    replies = simulate(only: [], () => tasks.map_index(claims.size, i => claims[i].send()))
    expect replies.count(reply => reply.status() == 200) == 2
    expect replies.all(reply => reply.status() < 500) and overview(ann).free == 5
  })
}

test "the farmer can't take out bales that are reserved" {
  play(() => {
    (farmer, _) = (open_farm(100), owner_with("ann", 70))
    expect refusal(farmer, Server.barn.take_out(31, "Mold"))
      == "You can take out at most 30. The rest are reserved."
    farmer.send(Server.barn.take_out(30, "Mold"))
  })
}

test "a surplus isn't released once by the farmer and again by its owner" {
  play(() => {
    (farmer, ann) = (open_farm(100), owner_with("ann", 70))
    call = releasing(ann, 20)
    farmer.send(call)
    expect ann.send(call) fails e and e.code == "changed_elsewhere"
    expect statement_of(ann).history.map(entry => (entry.change, entry.farmer))
      == [(-20, some("Farmer")), (70, none)]
  })
}

test "other owners can't see or change a reservation, and a farmhand can only see it" {
  play(() => {
    _ = open_farm(100)
    (ann, bo, (hal, _)) = (owner_with("ann", 70), joined("bo"), invited("hal", :farmhand))
    reading = Server.reservations.statement(statement_of(ann).holding.owner_id)
    expect anonymous().send(reading) fails e and e.kind is :signed_out
    expect refusal(bo, reading) == "Only the farm can see that."
    expect hal.send(reading).unrequested == 70 and not hal.send(reading).may_change
    for call in [reserving(ann, 1), releasing(ann, 1)] {
      expect refusal(bo, call) == "Only its owner or the farmer can change a reservation."
      expect refusal(hal, call) == "Only its owner or the farmer can change a reservation."
    }
  })
}

test "nobody reserves before a season, after it, or from last season's screen" {
  play(() => {
    ann = joined("ann")
    expect refusal(ann, reserving(ann, 5)) == "The farmer hasn't opened a season yet."
    _ = open_farm(100, "2027-03-01")
    from_old_screen = reserving(ann, 5)
    ann.send(reserving(ann, 30))
    wait(24h)
    expect refusal(ann, reserving(ann, 5)) == "The season has ended."
    ann.send(releasing(ann, 5))

    _ = open_farm(80, "2028-04-30")
    expect statement_of(ann).holding.reserved == 0 and overview(ann).free == 80
    expect ann.send(from_old_screen) fails e and e.code == "changed_elsewhere"
  })
}

fn invite_without_accepting(farmer: TestClient, name: Str) -> Text {
  farmer.send(Server.people.invite(name, "{name}@example.com", :owner))
  copy farmer.send(Server.people.list()).filter(person => person.name == name)[0].id
}

test "an invitation can't be withdrawn once the farmer has reserved for that person" {
  play(() => {
    farmer = open_farm(100, "2027-03-01")
    (id, unused_id) =
      (invite_without_accepting(farmer, "ann"), invite_without_accepting(farmer, "bo"))
    holding = farmer.send(Server.reservations.statement(id)).holding
    farmer.send(Server.reservations.reserve(Seen.of(holding), 10))
    expect refusal(farmer, Server.people.withdraw(id)).contains("order book")

    wait(24h)
    _ = open_farm(100)
    expect refusal(farmer, Server.people.withdraw(id)).contains("order book")
    farmer.send(Server.people.withdraw(unused_id))
    expect farmer.send(Server.people.list()).map(person => person.name) == ["Farmer", "ann"]
  })
}

test "bales are reserved once, even if the server crashes or its disk fails" {
  play(() => {
    _ = open_farm(100)
    ann = joined("ann")
    (sender, call) = (ann.with_header("idempotency-key", "first"), reserving(ann, 60))
    _ = simulate(() => sender.post_call(call))
    sender.send(call)
    expect statement_of(ann).holding.reserved == 60 and overview(ann).free == 40
  })
}

test "an owner makes up to 1,000 changes a season, and the farmer can make more for them" {
  set_time_limit(5m)
  play(() => {
    (farmer, ann) = (open_farm(100, "2027-03-01"), owner_with("ann", 10))
    grow = reserving(ann, 1)
    ann.send(grow)
    shrink = releasing(ann, 1)
    for _ in 0..499 {
      ann.send(shrink)
      ann.send(grow)
    }

    for call in [reserving(ann, 1), releasing(ann, 1)] {
      expect refusal(ann, call)
        == "You've reached this season's limit of 1,000 changes. Ask the farmer to make it for you."
    }

    farmer.send(releasing(ann, 11))
    _ = owner_with("bo", 1)
    wait(24h)
    _ = open_farm(100)
    ann.send(reserving(ann, 1))
  })
}

// ## Through the page

test "an owner works out a winter's hay, reserves it, and releases some" with test_tabs {
  play(() => {
    farmer = open_farm(200)
    tab = joined("ann").open_tab("/")
    tab.type("Horses", "2")

    // Two horses eat 6 bales a week, and 61 days of that is 52.3.
    expect tab.is_visible("That's 53 bales, from today through Apr 30.")
    tab.click("Reserve")
    tab.click("Release some")
    tab.type("Bales", "54")
    tab.click("Release")
    expect tab.has_text(css("dialog"), "That leaves 53.")
    tab.type("Bales", "3")
    tab.click("Release")

    expect tab.texts(css(".stats dd")) == ["50", "0", "0", "50"]
    expect tab.texts(css("#reservation li")) == ["Released Mar 1 −3", "Reserved Mar 1 +53"]
    expect tab.is_visible("The barn has 150 bales free.")
    expect farmer.open_tab("/barn").is_visible("150")
  })
}

test "of two owners who see the same released bales, the slower is told that they've gone"
    with test_tabs {
  play(() => {
    _ = open_farm(100)
    ann = owner_with("ann", 90)
    (cy, bo) = (owner_with("cy", 10).open_tab("/"), joined("bo").open_tab("/"))
    expect bo.has_text(css("main"), "Every bale is reserved.") and not cy.is_visible("Reserve more")
    ann.send(releasing(ann, 20))
    wait(4s)

    cy.click("Reserve more")
    cy.type("Bales", "20")
    cy.set_network(:late_request(2s))
    cy.click("Reserve")
    bo.type("Bales for the winter", "20")
    bo.click("Reserve")
    wait(5s)
    expect cy.has_text(css("body"), "Every bale in the barn is reserved now.")
    expect (bo.texts(css(".stats dd"))[0], cy.texts(css(".stats dd"))[0]) == ("20", "10")
  })
}

test "after the season an owner can only release, and sees what the farmer released"
    with test_tabs {
  play(() => {
    (farmer, ann) = (open_farm(100, "2027-03-01"), owner_with("ann", 50))
    wait(24h)
    farmer.send(releasing(ann, 20))
    tab = ann.open_tab("/")
    expect tab.texts(css("main button")) == ["Release some"] and tab.count(css("#forecast")) == 0
    expect tab.texts(css("#reservation li"))
      == ["Released by Farmer Mar 2 −20", "Reserved Mar 1 +50"]
    expect joined("bo").open_tab("/").is_visible("No hay has been reserved this season.")
  })
}
