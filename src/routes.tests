// Plays generated winters against the real server, and against a tally that a farmer might chalk on
// the barn door. The two have to agree on what's refused, and on every count.
import calls { Seen }
import server/scenarios { TestClient }
import ./account { joined }
import ./loads { Ticket, requesting }
import ./main { play }
import ./records { Pickup }
import ./reservations { releasing, reserving, statement_of }
import ./seasons { day, open_farm, overview }

// The numbers are small, so that a few steps reach a limit.
type Few = Int where 1 <= it <= 6
type Owner = Int where 0 <= it <= 1
type Move = put_in | take_out | reserve | release | request | cancel | collect
data Step { move: Move, owner: Owner, bales: Few }

data Account { unrequested: Int = 0, waiting: List<Int> = [], collected: Int = 0 }
data Tally { in_barn: Int, accounts: List<Account> }

fn Tally.owed(self) -> Int { @accounts.sum(it => it.unrequested + it.waiting.sum()) }

fn Tally.is_sound(self) -> Bool {
  @owed() <= @in_barn and @accounts.all(it => it.unrequested >= 0)
}

// Makes the step whether or not it's allowed. Canceling and collecting take the newest waiting
// load.
fn Tally.apply(edit self, step: Step) {
  var own = copy @accounts[step.owner]
  if step.move is :cancel | :collect { own.unrequested += own.waiting.pop() else never }
  match step.move {
    :put_in => @in_barn += step.bales
    :take_out => @in_barn -= step.bales
    :reserve => own.unrequested += step.bales
    :release => own.unrequested -= step.bales
    :cancel => {}
    :request => {
      own.unrequested -= step.bales
      own.waiting.push(step.bales)
    }
    :collect => {
      own.unrequested -= step.bales
      own.collected += step.bales
      @in_barn -= step.bales
    }
  }

  @accounts[step.owner] = own
}

fn newest_waiting(owner: TestClient) -> Seen<Ticket> {
  Seen.of(statement_of(owner).loads.last_where(load => load.status is :waiting) else never)
}

fn is_accepted(farmer: TestClient, owner: TestClient, step: Step) -> Bool {
  bales = step.bales
  reply = match step.move {
    :put_in => farmer.post_call(Server.barn.put_in(bales, ""))
    :take_out => farmer.post_call(Server.barn.take_out(bales, ""))
    :reserve => owner.post_call(reserving(owner, bales))
    :release => owner.post_call(releasing(owner, bales))
    :request => owner.post_call(requesting(owner, bales))
    :cancel => owner.post_call(Server.loads.cancel(newest_waiting(owner)))
    :collect => farmer.post_call(Server.loads.collect(newest_waiting(owner), Pickup {
      day: day("2027-03-01"),
      bales,
    }))
  }

  expect reply.status() < 500
  reply.status() == 200
}

const first_steps: List<Step> = [
  Step { move: :reserve, owner: 0, bales: 6 },
  Step { move: :reserve, owner: 1, bales: 4 },
  Step { move: :request, owner: 0, bales: 3 },
]

test "the server agrees with a plain tally" (steps: List<Step>) with scenarios {
  set_time_limit(10m)
  play(() => {
    (farmer, owners) = (open_farm(12), [joined("ann"), joined("bo")])
    var tally = Tally { in_barn: 12, accounts: [Account {}, Account {}] }
    for step in first_steps + steps {
      if step.move is :cancel | :collect and tally.accounts[step.owner].waiting.is_empty() {
        continue
      }

      var next = copy tally
      next.apply(step)
      expect is_accepted(farmer, owners[step.owner], step) == next.is_sound()
      if next.is_sound() { tally = next }
    }

    summary = farmer.send(Server.barn.summary())
    expect (summary.in_barn, summary.uncollected) == (tally.in_barn, tally.owed())
    expect overview(farmer).free == tally.in_barn - tally.owed()
    for i, own in tally.accounts {
      shown = statement_of(owners[i])
      expect (shown.unrequested, shown.requested, shown.collected)
        == (own.unrequested, own.waiting.sum(), own.collected)
    }
  })
}
