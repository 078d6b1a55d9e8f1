// Plays generated winters against the real server, and against a tally that a farmer might chalk on
// the barn door. The two have to agree on what's refused, and on every count.
import calls { Seen }
import time { Date }
import server/scenarios { Reply, TestClient, wait }
import ./account { joined }
import ./forecast { Outlook }
import ./helpers {
  day, open_farm, opening, overview, recording, recounting, releasing, removing, requesting,
  reserving, saving, statement_of,
}
import ./loads { Ticket, UndonePickup }
import ./main { play }
import ./people { invited }
import ./records { Pickup, Plan }

// The numbers are small, so that a few steps reach a limit.
type Few = Int where 1 <= it <= 6
type DaysAgo = Int where 0 <= it <= 2
type Owner = Int where 0 <= it <= 1

type Move =
  | put_in
  | take_out
  | recount
  | reserve
  | release
  | request
  | cancel
  | collect
  | undo
  | record
  | plan
  | drop_plan

// `pick` chooses among the loads that the move could apply to. Unless `is_by_farmer`, a move
// is made by the owner if they may make it, and otherwise by Hal if a farmhand may.
data Step {
  move: Move,
  owner: Owner,
  bales: Few,
  pick: Few = 1,
  days_ago: DaysAgo = 0,
  is_by_farmer: Bool = false,
}

fn Step.pickup_day(self, today: Date) -> Date { today.plus_days(-@days_ago) else never }

// What a recount finds. It's from 0 to 15, which is on both sides of what's reserved.
fn Step.found(self) -> Int { 2 * (@bales - 1) + @pick - 1 }

// ## The tally

type Stage = waiting | gone | canceled | canceled_by_farm
data Slip { stage: Stage, asked: Int, taken: Int = 0, day: Date? = none, marker: Text? = none }

// Each line of `history` is a change, and whether the farmer made it. `plan` is the count at
// home, and whether the farmer saved it. Every plan is counted today, and feeds a bale a day.
// `taken_earlier` is what the owner collected today in last season's book.
data Account {
  unrequested: Int = 0,
  slips: List<Slip> = [],
  history: List<(Int, Bool)> = [],
  plan: (Int, Bool)? = none,
  taken_earlier: Int = 0,
}

// `slip` is the load's position in its owner's account.
data Undone { owner: Int, slip: Int, bales: Int, marker: Text?, undoer: Text }

// Each line of `log` is a difference, and the count if it's a recount. `marked` has the owner and
// the position of each load that's collected, with the last to be marked first.
data Tally {
  in_barn: Int,
  log: List<(Int, Int?)>,
  accounts: List<Account>,
  marked: List<(Int, Int)> = [],
  undone: List<Undone> = [],
  has_ended: Bool = false,
}

fn Tally.new(bales: Int) -> Tally {
  Tally { in_barn: bales, log: [(bales, none)], accounts: [Account {}, Account {}] }
}

fn Account.waiting(self) -> Int {
  @slips.filter(it => it.stage is :waiting).sum(it => it.asked)
}

fn Account.taken_on(self, date: Date) -> Int {
  @slips.filter(it => it.day == date).sum(it => it.taken)
}

fn Tally.owed(self) -> Int { @accounts.sum(it => it.unrequested + it.waiting()) }

fn Tally.is_sound(self) -> Bool {
  @owed() <= @in_barn
    and @accounts.all(it => it.unrequested >= 0 and (it.plan is none or not it.history.is_empty()))
}

// Gives the position of the load that a step would cancel, collect or undo.
fn Account.chosen(self, step: Step) -> Int? {
  wanted: Stage = if step.move is :undo { :gone } else { :waiting }
  places = List.filled_by(@slips.size, i => Int(i)).filter(i => @slips[i].stage == wanted)
  if places.is_empty() { none } else { places[step.pick % places.size] }
}

// Makes the step whether or not it's allowed.
fn Tally.apply(edit self, step: Step, today: Date) {
  var own = copy @accounts[step.owner]
  handler: Text = if step.is_by_farmer { "Farmer" } else { "hal" }
  match step.move {
    :put_in | :take_out => {
      change = if step.move is :put_in { step.bales } else { -step.bales }
      @in_barn += change
      @log.push((change, none))
    }
    :recount => {
      @log.push((step.found() - @in_barn, step.found()))
      @in_barn = step.found()
    }
    :reserve | :release => {
      change = if step.move is :reserve { step.bales } else { -step.bales }
      own.unrequested += change
      own.history.push((change, step.is_by_farmer))
    }
    :request => {
      own.unrequested -= step.bales
      own.slips.push(Slip { stage: :waiting, asked: step.bales })
    }
    :record => {
      own.unrequested -= step.bales
      @in_barn -= step.bales
      @marked.insert(0, (step.owner, own.slips.size))
      own.slips.push(Slip {
        stage: :gone,
        asked: step.bales,
        taken: step.bales,
        day: step.pickup_day(today),
        marker: handler,
      })
    }
    :cancel => {
      at = own.chosen(step) else never
      own.unrequested += own.slips[at].asked
      own.slips[at].stage = if step.is_by_farmer { :canceled_by_farm } else { :canceled }
    }
    :collect => {
      at = own.chosen(step) else never
      own.unrequested += own.slips[at].asked - step.bales
      @in_barn -= step.bales
      @marked.insert(0, (step.owner, at))
      own.slips[at] = Slip {
        stage: :gone,
        asked: own.slips[at].asked,
        taken: step.bales,
        day: step.pickup_day(today),
        marker: handler,
      }
    }
    :undo => {
      at = own.chosen(step) else never
      Slip { taken, marker, .. } = own.slips[at]
      @undone.push(Undone { owner: step.owner, slip: at, bales: taken, marker, undoer: handler })
      @marked.retain(it => it != (step.owner, at))
      own.unrequested += own.slips[at].taken
      @in_barn += own.slips[at].taken
      asked = min(own.slips[at].asked, own.unrequested)
      own.unrequested -= asked
      own.slips[at] = Slip { stage: :waiting, asked }
    }
    :plan => own.plan = (step.bales, step.is_by_farmer)
    :drop_plan => own.plan = none
  }

  @accounts[step.owner] = own
}

// ## The server

const owner_names: List<Text> = ["ann", "bo"]

data Farm { farmer: TestClient, hal: TestClient, owners: List<TestClient>, today: Date }

fn is_accepted(reply: Reply) -> Bool {
  expect reply.status() is 200 | 400
  reply.status() == 200
}

// `at` is the position of the load to change, for a step that changes one.
fn Farm.send(self, step: Step, at: Int?) -> Reply {
  (owner, bales) = (@owners[step.owner], step.bales)
  sender = if step.is_by_farmer { @farmer } else { owner }
  handler = if step.is_by_farmer { @farmer } else { @hal }
  pickup = Pickup { day: step.pickup_day(@today), bales }
  match step.move {
    :put_in => @farmer.post_call(Server.barn.put_in(bales, ""))
    :take_out => @farmer.post_call(Server.barn.take_out(bales, ""))
    :recount => @farmer.post_call(recounting(@farmer, step.found()))
    :reserve => sender.post_call(reserving(owner, bales))
    :release => sender.post_call(releasing(owner, bales))
    :request => sender.post_call(requesting(owner, bales, "{@today}"))
    :record => handler.post_call(recording(owner, bales, "{pickup.day}"))
    :cancel => sender.post_call(Server.loads.cancel(load_at(owner, at)))
    :collect => handler.post_call(Server.loads.collect(load_at(owner, at), pickup))
    :undo => handler.post_call(Server.loads.undo(load_at(owner, at)))
    :plan => sender.post_call(saving(owner, Plan {
      counted_on: @today,
      at_home: bales,
      rate: 7,
      changes: [],
    }))
    :drop_plan => sender.post_call(removing(owner))
  }
}

fn load_at(owner: TestClient, at: Int?) -> Seen<Ticket> {
  Seen.of(statement_of(owner).loads[at else never])
}

fn slip_for(load: Ticket, marker: Text?) -> Slip {
  asked = load.requested_bales
  match load.status {
    :waiting => Slip { stage: :waiting, asked, marker }
    :collected(_) => Slip { stage: :gone, asked, taken: load.bales, day: load.day, marker }
    :canceled => Slip { stage: :canceled, asked, marker }
    :canceled_by_farm => Slip { stage: :canceled_by_farm, asked, marker }
  }
}

fn is_record_of(shown: UndonePickup, undone: Undone) -> Bool {
  (shown.pickup.bales, shown.marked_by?.name, shown.author.name)
    == (undone.bales, undone.marker, undone.undoer)
}

// ## Comparing them

fn Farm.expect_to_show(self, tally: Tally) {
  summary = @farmer.send(Server.barn.summary())
  expect (summary.in_barn, summary.uncollected) == (tally.in_barn, tally.owed())
  expect summary.log.map(entry => (entry.change, entry.counted)).reversed() == tally.log
  expect overview(@farmer).free == tally.in_barn - tally.owed()

  pickups = @farmer.send(Server.order_book.pickups())
  marked_ids = tally.marked.map(((owner, at)) => load_at(@owners[owner], at).value.id)
  expect pickups.collected.map(it => it.load.id) == marked_ids[..min(marked_ids.size, 15)]

  (listed, latest_first) = (pickups.undone, tally.undone.reversed())
  expect listed.map(it => it.owner.name) == latest_first.map(it => owner_names[it.owner])
  for n, record in listed { expect is_record_of(record.undo, latest_first[n]) }

  for i, own in tally.accounts {
    shown = statement_of(@owners[i])
    expect (shown.unrequested, shown.requested, shown.collected)
      == (own.unrequested, own.waiting(), own.slips.sum(slip => slip.taken))
    expect shown.loads.size == own.slips.size
    for at, load in shown.loads {
      trail = shown.trails.get(load.id) else never
      undone = latest_first.filter(it => it.owner == i and it.slip == at)
      expect slip_for(load, trail.marked_by?.name) == own.slips[at]
      expect trail.undos.size == undone.size
      for n, record in trail.undos { expect is_record_of(record, undone[n]) }
    }

    expect shown.history.map(line => (line.change, line.farmer is not none)).reversed()
      == own.history

    expect shown.planning.plan?.at_home == own.plan?.0
    expect shown.planning.last_saved.map(it => it.author.name == "Farmer") == own.plan?.1
    if own.plan is some((count, _)) and not tally.has_ended {
      // Each season is one day long, so it takes one bale.
      at_home = count + own.taken_earlier + own.taken_on(@today)
      expect shown.by_plan?.at_home == at_home
      expect shown.by_plan?.outlook == Outlook.lasts(at_home + own.unrequested + own.waiting() - 1)
    } else {
      expect shown.by_plan is none
    }
  }
}

fn Farm.take_steps(self, edit tally: Tally, steps: [Step]) {
  for step in steps {
    at = tally.accounts[step.owner].chosen(step)
    if step.move is :cancel | :collect | :undo and at is none { continue }
    if step.move is :drop_plan and tally.accounts[step.owner].plan is none { continue }

    var next = copy tally
    next.apply(step, @today)
    is_too_late = tally.has_ended and step.move is :reserve | :request | :plan | :drop_plan
    is_allowed = next.is_sound() and not is_too_late
    expect is_accepted(@send(step, at)) == is_allowed
    if is_allowed { tally = next }
  }

  @expect_to_show(tally)
}

// Opening is refused for as long as any load is waiting, so this cancels them one at a time.
fn Farm.open_next_season(self, edit tally: Tally, bales: Int) {
  open_it = opening("{@today}", bales: bales)
  while tally.accounts.find_where(own => own.waiting() > 0) is some(owner) {
    expect not is_accepted(@farmer.post_call(open_it))
    @take_steps(edit tally, [Step { move: :cancel, owner, bales: 1 }])
  }

  taken_today = tally.accounts.map(own => own.taken_on(@today))
  @farmer.send(open_it)
  tally = Tally(bales)
  for i, taken in taken_today { tally.accounts[i].taken_earlier = taken }
}

// These leave a load to cancel or collect, and a short one to undo whose difference has been used.
const first_steps: List<Step> = [
  Step { move: :reserve, owner: 0, bales: 6 },
  Step { move: :reserve, owner: 1, bales: 4 },
  Step { move: :request, owner: 0, bales: 3 },
  Step { move: :request, owner: 1, bales: 4 },
  Step { move: :collect, owner: 1, bales: 1 },
  Step { move: :release, owner: 1, bales: 1 },
]

test "the server agrees with a plain tally, through a season, after its end and in the next" (
  in_season: List<Step>,
  after_its_end: List<Step>,
  next_season: List<Step>,
) with scenarios {
  set_time_limit(10m)
  play(() => {
    farmer = open_farm(12, "2027-03-01")
    (hal, owners) = (invited("hal", :farmhand).0, owner_names.map(name => joined(name)))
    var farm = Farm { farmer, hal, owners, today: day("2027-03-01") }
    var tally = Tally(12)
    farm.take_steps(edit tally, first_steps + in_season)

    wait(24h)
    farm.today = day("2027-03-02")
    tally.has_ended = true
    farm.take_steps(edit tally, after_its_end)

    farm.open_next_season(edit tally, 14)
    farm.take_steps(edit tally, first_steps + next_season)
  })
}
