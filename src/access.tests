import calls { Edit, Seen }
import server/access_test { Customer }
import server/request_search
import server/scenarios { Reply, TestClient, anonymous }
import server/two_worlds
import ./account { joined, signed_in }
import ./helpers {
  canceling, collecting, id_of, open_farm, overview, owner_with, plan_of, recording, recounting,
  releasing, removing, requesting, reserving, saving, statement_of, undoing,
}
import ./main { play }
import ./people { invited }
import ./plans { Version }
import ./records { Terms }
import ./reservations
import ./seasons

fn with_open_farm(scene: fn()) {
  play(() => {
    _ = open_farm(100)
    scene()
  })
}

// This fails if a user can see or change what's another's, or use what's only for staff. It finds
// each export by itself. What the app is meant to share is listed here.
test "each route keeps users apart" with scenarios {
  set_time_limit(5m)
  access_test.run(with_open_farm, set_up_users, [
    :shared("/_calls/account/join"),
    :shared("/_calls/reset/*"),
    :shared_reply("/_calls/seasons/current"),
    :shared_table("seasons"),  // Any reservation changes how many bales are free.
  ])
}

// The test above has leavers try only reads on most records, so this one tries each write.
test "a farmer who is demoted or disabled can't use what was on their screen" with scenarios {
  play(() => {
    (farmer, ann, (flo, flo_id)) = (open_farm(100), owner_with("ann", 50), invited("flo", :farmer))
    flo.send(recording(ann, 5, "2027-03-01"))
    undo_it = undoing(ann)
    _ = flo.send(requesting(ann, 5))
    _ = flo.send(saving(ann, plan_of("03-01", 5, 7)))
    before = statement_of(ann)
    old_calls = [
      flo.new_call(Server.reservations.statement(id_of(ann))),
      flo.new_call(reserving(ann, 1)),
      flo.new_call(releasing(ann, 1)),
      flo.new_call(requesting(ann, 1)),
      flo.new_call(canceling(ann)),
      flo.new_call(collecting(ann)),
      flo.new_call(recording(ann, 1, "2027-03-01")),
      flo.new_call(undo_it),
      flo.new_call(saving(ann, plan_of("03-01", 9, 7))),
      flo.new_call(removing(ann)),
      flo.new_call(recounting(flo, 90)),
      flo.new_request("GET", "/loads.csv", ""),
      flo.new_request("GET", "/seasons/1/loads.csv", ""),
    ]

    (removal, status) = each(
      (Server.people.set_role(flo_id, :owner), 403),
      (Server.people.set_disabled(flo_id, true), 401),
    )
    farmer.send(removal)
    for call in old_calls { expect call.send().status() == status }
    expect statement_of(ann) == before
  })
}

test "a disabled owner can't reach their own hay, which stays reserved" with scenarios {
  play(() => {
    (farmer, ann) = (open_farm(100), owner_with("ann", 50))
    _ = ann.send(requesting(ann, 5))
    (id, before) = (id_of(ann), statement_of(ann))
    old_calls = [
      ann.new_call(Server.reservations.statement(id)),
      ann.new_call(releasing(ann, 1)),
      ann.new_call(requesting(ann, 1)),
      ann.new_call(canceling(ann)),
      ann.new_call(saving(ann, plan_of("03-01", 9, 7))),
    ]

    farmer.send(Server.people.set_disabled(id, true))
    for call in old_calls { expect call.send().status() == 401 }
    kept = farmer.send(Server.reservations.statement(id))
    expect kept.holding == before.holding and kept.loads == before.loads
  })
}

// The next two play a scene twice, changing only a secret, and fail if any route then sends an
// outsider something different.
test "an owner can't tell how the others have shared the hay, or what they've requested, planned or had undone"
    with scenarios {
  set_time_limit(5m)
  two_worlds.run(with_open_farm, worlds => {
    (ann, bo, cy) = (joined("ann"), joined("bo"), owner_with("cy", 10))
    _ = worlds.secretly_either(
      owner: ann,
      outsiders: [copy cy, anonymous()],
      () => share_fifty(ann, bo, 20),
      () => share_fifty(ann, bo, 40),
    )

    // These would fit one of Ann's reservations, and not the other.
    _ = cy.post_call(requesting(ann, 15))
    _ = cy.post_call(recording(ann, 15, "2027-03-01"))

    // She only has a plan in one of the two.
    no_plan = Seen.of(Version { season: 1, owner_id: id_of(ann), revision: none })
    _ = cy.post_call(Server.plans.save(no_plan, Edit.of(none, some(plan_of("03-01", 1, 1)))))
    _ = cy.post_call(Server.plans.remove(no_plan))
  })
}

fn share_fifty(ann: TestClient, bo: TestClient, anns_share: Int) -> Reply {
  ann.send(reserving(ann, anns_share))
  bo.send(reserving(bo, 50 - anns_share))
  farmer = signed_in("farmer")
  farmer.send(recording(ann, anns_share / 4, "2027-02-27"))
  farmer.send(undoing(ann))
  if anns_share > 20 { _ = ann.send(saving(ann, plan_of("03-01", 5, 7))) }
  ann.post_call(requesting(ann, anns_share / 2, note: "Gate code {anns_share}"))
}

test "only the farm can tell what an owner's email address is" with scenarios {
  set_time_limit(5m)
  two_worlds.run(play, worlds => {
    (farmer, (bo, _)) = (signed_in("farmer"), invited("bo"))
    _ = worlds.secretly_either(
      owner: farmer,
      outsiders: [bo, anonymous()],
      () => farmer.post_call(Server.people.invite("Ann", "ann@example.com", :owner)),
      () => farmer.post_call(Server.people.invite("Ann", "amy@example.com", :owner)),
    )
  })
}

// Each seed takes about ten seconds.
type Seed = u8 where it < 16

// This sends thousands of generated requests, moving the clock and restarting the server as it
// goes.
test "no request breaks a rule or gets a server error" (seed: Seed) with scenarios {
  set_time_limit(15m)
  request_search.run(with_open_farm, seed, set_up_users)
}

// That search spends much of its time on accounts. This one's set-up has few, and a barn that's
// small enough for a few requests to reach a limit.
test "no request about hay breaks a rule or gets a server error" (seed: Seed) with scenarios {
  set_time_limit(15m)
  request_search.run(with_small_farm, seed, set_up_hay)
}

fn with_small_farm(scene: fn()) {
  play(() => {
    _ = open_farm(16)
    scene()
  })
}

// Takes a reservation and its loads through every step, for the search to replay in other orders.
fn set_up_hay(name: Str) -> Customer {
  (owner, farmer) = (owner_with(name, 6), signed_in("farmer"))
  owner.send(releasing(owner, 1))
  owner.send(reserving(owner, 1))
  _ = owner.send(requesting(owner, 2))
  owner.send(canceling(owner))
  _ = owner.send(requesting(owner, 2))
  farmer.send(collecting(owner, bales: 1))
  farmer.send(undoing(owner))
  farmer.send(recording(owner, 1, "2027-02-20"))
  _ = owner.send(saving(owner, plan_of("02-20", 3, 7, [("03-15", 3.5)])))
  owner.send(removing(owner))
  _ = farmer.send(saving(owner, plan_of("03-01", 0, 14)))
  farmer.send(recounting(farmer, 16))

  terms = overview(owner).terms
  _ = farmer.send(Server.seasons.set_terms(1, Edit.of(terms, Terms { ..terms, notice: name })))
  Customer { people: [owner], staff: [farmer], staff_only: only_for_the_farm }
}

const only_for_the_farm: List<Text> = [
  "/loads.csv", "/seasons/*",
  "/_calls/barn/*", "/_calls/loads/collect", "/_calls/loads/record", "/_calls/loads/undo",
  "/_calls/order_book/*",
  "/_calls/people/*", "/_calls/seasons/open", "/_calls/seasons/set_terms",
]

// List what a lower role may use after `except`, so that a route that's added later is refused too.
const only_for_farmers = """
  /_calls/barn/* /_calls/people/* /_calls/seasons/*
  except /_calls/barn/summary /_calls/barn/doubtful_recount /_calls/seasons/current
  /_calls/people/list /_calls/people/invite /_calls/people/withdraw /_calls/people/set_disabled
  """

// This is called for each of two users, on one server. If the test can't make an export work, it
// prints a line to add here, and a release waits for that.
fn set_up_users(name: Str) -> Customer {
  (user, signed_out, farmer) = (joined(name), joined("old-{name}"), signed_in("farmer"))
  expect signed_out.post("/_calls/sign_out", "").status() == 204
  ((clerk, _), (leaver, leaver_id)) =
    (invited("clerk-{name}", :farmhand), invited("left-{name}", :farmhand))
  (demoted, demoted_id) = invited("demoted-{name}", :farmhand)
  user.send(reserving(user, 10))
  user.send(releasing(user, 1))
  _ = user.send(saving(user, plan_of("02-20", 3, 7, [("03-15", 3.5)])))
  _ = user.send(requesting(user, 2, note: "{name}'s trailer"))
  user.send(canceling(user))
  _ = user.send(requesting(user, 2))

  // These two use the user's id while they still may, so that the test tries it afterward.
  for farmhand in [copy leaver, copy demoted] {
    _ = farmhand.send(Server.reservations.statement(id_of(user)))
    _ = farmhand.send(requesting(user, 1))
  }

  _ = user.send(requesting(user, 2, note: "{name}'s truck"))
  clerk.send(collecting(user))
  Customer {
    people: [user],
    staff: [copy farmer, copy clerk],  // They may see every user's data.
    staff_only: only_for_the_farm,
    refused: [(signed_out, "/_calls/account/me"), (clerk, only_for_farmers)],
    leavers: [
      (leaver, farmer.new_call(Server.people.set_disabled(leaver_id, true))),
      (demoted, farmer.new_call(Server.people.set_role(demoted_id, :owner))),
    ],
  }
}

pub fn no_addresses() -> Addresses { Addresses { accounts: none } }
