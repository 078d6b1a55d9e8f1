// One owner's hay. They see it as their first screen, and the farm opens it from its lists.
import icons { Icon }
import time { Date }
import ../../src/account
import ../../src/reservations
import ../../src/seasons { Overview }
import ../../src/statements { Statement }
import ./breakdown { Breakdown, Share }
import ./forecast_card { ForecastCard }
import ./layout { Shell }
import ./load_forms { RecordButton, RequestButton }
import ./load_rows { LoadRow }
import ./plan_panel { PlanPanel }
import ./reservation_forms { FirstReservation, ReservationPanel }
import ./season_forms { NoSeason }
import ./words

view OwnerScreen(id: Text) at "/owners/{id}" in Shell {
  live me = await Server.account.me()
  live season = await Server.seasons.current()
  live statement = await Server.reservations.statement(id)

  if @season is some(season) {
    <Hay title="{@statement.owner.name}'s hay" statement={@statement} season={season}/>
  } else {
    <NoSeason is_farmer={@me.is_farmer}/>
  }
}

pub view Hay(title: Str, statement: Statement, season: Overview) {
  <title>{title}</title>
  <header>
    <hgroup>
      <h1>{title}</h1>
      if statement.owner.email is some(email) { <p>{email}</p> }
      <p>{words.season_end(season)}</p>
    </hgroup>
    if statement.unrequested > 0 {
      if statement.may_collect {
        <RecordButton statement={statement} today={season.today}/>
      }
      if not season.has_ended { <RequestButton statement={statement} season={season}/> }
    }
  </header>
  if not season.terms.notice.is_blank() {
    <p class="notice" aria-label="From the farm">
      <Icon name={icons.megaphone}/>
      <span class="written">{season.terms.notice}</span>
    </p>
  }
  if statement.history.is_empty() {
    <FirstReservation statement={statement} season={season}/>
  } else {
    if statement.by_plan is not none or (not season.has_ended and statement.holding.reserved > 0) {
      <ForecastCard statement={statement} season={season}/>
    }
    <ReservationFigures statement={statement}/>
    <div class="columns uneven">
      <Loads statement={statement} today={season.today}/>
      <div class="stack panels">
        <PlanPanel planning={statement.planning} season={season}/>
        <ReservationPanel statement={statement} season={season}/>
      </div>
    </div>
  }
}

view ReservationFigures(statement: Statement) {
  <Breakdown
    label="Bales reserved"
    total={statement.holding.reserved}
    shares={[
      Share { label: "Collected", count: statement.collected, color: :collected },
      Share { label: "Waiting for pickup", count: statement.requested, color: :requested },
      Share { label: "Left to request", count: statement.unrequested, color: :reserved },
    ]}
  />
}

// The next pickup comes first. After the loads that are waiting, the latest comes first.
view Loads(statement: Statement, today: Date) {
  live by_day = statement.loads.sorted_by(load => load.day)
  live listed = @by_day.filter(load => load.status is :waiting)
    + @by_day.filter(load => load.status is not :waiting).reversed()

  <section id="loads">
    <h2>"Loads"</h2>
    if @listed.is_empty() { <p class="empty">"No loads have been requested yet."</p> }
    <ul class="list">
      for load in @listed {
        trail = statement.trails.get(load.id) else panic("every load has a trail")
        <LoadRow load={load} trail={trail} today={today} may_collect={statement.may_collect}/>
      }
    </ul>
  </section>
}
