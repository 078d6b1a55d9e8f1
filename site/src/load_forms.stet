// The buttons and forms that add a load.
import icons { Icon }
import time { Date }
import widgets/toasts
import ../../src/loads
import ../../src/seasons { Overview }
import ../../src/statements { Statement }
import ./layout { Field }
import ./parts { BalesField, DialogButtons, FormDialog }
import ./words

// People tend to come with the same truck, so a new load starts at the size of their last.
fn usual_size(statement: Statement) -> Int {
  last = statement.loads.last_where(load => load.status is :waiting | :collected(_))
  min(last?.bales else 0, statement.unrequested)
}

fn left_to_request(statement: Statement) -> Text {
  "The reservation has {words.bales(statement.unrequested)} left to request."
}

pub view RequestButton(statement: Statement, season: Overview) {
  var is_open = false
  live owner_id = statement.holding.owner_id

  <button class="primary" on.click={@is_open = true}>
    <Icon name={icons.truck}/>"Request a load"
  </button>
  if @is_open {
    <FormDialog
      title="Request a load"
      hint={left_to_request(statement)}
      on.close={@is_open = false}
    >
      // allow(unchecked-edit): This adds a load, and its count is only a suggestion.
      <form
        key={@owner_id}
        on.submit={
          _ = await Server.loads.request(@owner_id, form)
          @is_open = false
          toasts.show("The load is on the farm's list.", kind: :success)
        }
      >
        <div class="pair">
          <BalesField suggested={usual_size(statement)}/>
          <Field label="Pickup day" name="day" type="date" required/>
        </div>
        <Field
          label="Note"
          name="note"
          placeholder="Around 10, with the flatbed"
          autocomplete="off"
        />
        <DialogButtons accept="Request" on.close={@is_open = false}/>
      </form>
    </FormDialog>
  }
}

pub view RecordButton(statement: Statement, today: Date) {
  var is_open = false
  live owner_id = statement.holding.owner_id
  live hint = "This is for hay that left the barn without a request. {left_to_request(statement)}"

  <button on.click={@is_open = true}>"Record a pickup"</button>
  if @is_open {
    <FormDialog title="Record a pickup" hint={@hint} on.close={@is_open = false}>
      // allow(unchecked-edit): This adds a load, and its count is only a suggestion.
      <form
        key={@owner_id}
        on.submit={
          await Server.loads.record(@owner_id, form)
          @is_open = false
        }
      >
        <PickupFields day={today} bales={usual_size(statement)}/>
        <DialogButtons accept="Record" on.close={@is_open = false}/>
      </form>
    </FormDialog>
  }
}

// `day` and `bales` are what the fields start with.
pub view PickupFields(day: Date?, bales: Int) {
  <div class="pair">
    <BalesField suggested={bales}/>
    <Field
      label="Collected on"
      name="day"
      type="date"
      value={day.map(it => "{it}") else ""}
      required
    />
  </div>
}
