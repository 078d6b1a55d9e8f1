// Whether an owner's hay will last, and what they can do about it.
import icons { Icon }
import ../../share/basis { basis_of }
import ../../src/forecast { Forecast, Outlook, Shortfall }
import ../../src/plan_forecast { PlanForecast }
import ../../src/seasons { Overview }
import ../../src/statements { Statement }
import ./forecast_chart { LoadsChart, PlanChart }
import ./reservation_forms { ChangeButton }
import ./words

pub view ForecastCard(statement: Statement, season: Overview) {
  live basis = basis_of(statement.by_plan, () => statement.forecast)

  <div class="card forecast" id="forecast">
    match @basis {
      :plan(forecast) => <ByPlan forecast={forecast} statement={statement} season={season}/>
      :loads(forecast) => <ByLoads forecast={forecast} statement={statement} season={season}/>
      :no_forecast => <TooEarly may_plan={statement.planning.may_change}/>
    }
  </div>
}

view ByPlan(forecast: PlanForecast, statement: Statement, season: Overview) {
  plan = statement.planning.plan else panic("a forecast by a plan comes with its plan")

  <div class="stack verdict">
    <Verdict
      outlook={forecast.outlook}
      going_by="By the feeding plan"
      hay="the hay"
      season={season}
    />
    <HayAtHome forecast={forecast}/>
    if statement.forecast is some(by_loads) {
      <p class="muted">"The loads so far come to {words.pace(by_loads.pace)}."</p>
    }
    <Remedy
      outlook={forecast.outlook}
      may_count_twice={forecast.may_count_twice}
      why_not_all="Bales that are at home or have been requested can't be released."
      statement={statement}
      season={season}
    />
  </div>
  <PlanChart forecast={forecast} plan={plan} season={season}/>
}

view ByLoads(forecast: Forecast, statement: Statement, season: Overview) {
  <div class="stack verdict">
    <Verdict
      outlook={forecast.outlook}
      going_by="At {words.pace(forecast.pace)}"
      hay="the reservation"
      season={season}
    />
    if forecast.at_earlier_pace is some(earlier) { <EarlierPace shortfall={earlier}/> }
    <Remedy
      outlook={forecast.outlook}
      why_not_all="Bales that have been requested or collected can't be released."
      statement={statement}
      season={season}
    />
    if statement.planning.may_change { <PlanInvitation/> }
  </div>
  <LoadsChart forecast={forecast} statement={statement} season={season}/>
}

view TooEarly(may_plan: Bool) {
  <div class="stack verdict alone">
    <p class="topic muted"><Icon name={icons.hourglass}/>"Will it last?"</p>
    <h2>"Too early to tell"</h2>
    <p class="muted">
      "The forecast starts once a load is collected a week or more after the first. If loads are only a day or two apart, it can take two days longer."
    </p>
    if may_plan { <PlanInvitation/> }
  </div>
}

view PlanInvitation() {
  <p class="muted">
    "For a forecast from what the horses eat, " <a href="#plan">"make a feeding plan"</a> "."
  </p>
}

// `going_by` says what the forecast goes by, and `hay` what it counts.
view Verdict(outlook: Outlook, going_by: Str, hay: Str, season: Overview) {
  last_day = words.day(season.terms.ends_on)

  match outlook {
    :lasts(spare) => {
      <p class="topic success"><Icon name={icons.sprout}/>"Lasts until spring"</p>
      <h2>
        if spare == 0 { "Just enough" } else { "{words.bales(spare)} to spare" }
      </h2>
      <p class="muted">"{going_by}, {hay} lasts through {last_day}."</p>
    }
    :runs_out(on, short) => {
      <p class="topic danger"><Icon name={icons.snowflake}/>"Won't last the season"</p>
      <h2>
        if on == season.today { "Runs out about now" } else { "Runs out on {words.day(on)}" }
      </h2>
      <p class="muted">
        "{going_by}, it would take another {words.bales(short)} to get through {last_day}."
      </p>
    }
  }
}

view HayAtHome(forecast: PlanForecast) {
  <div id="at-home">
    <p>"{words.bales(forecast.at_home)} at home today"</p>
    <p>
      <strong>
        if forecast.next_load_by is some(day) {
          "Next load needed by {words.day(day)}"
        } else {
          "No other load is needed."
        }
      </strong>
    </p>
  </div>
  if forecast.ran_out_on is some(day) {
    <p class="warning" id="ran-out">
      "By this plan, the hay at home ran out on {words.day(day)}. Count it again."
    </p>
  }
  if forecast.may_count_twice {
    <p class="warning">
      "A load that was due before this count is still waiting. If it's already at home, ask the farm to mark it with its true day."
    </p>
  }
}

view EarlierPace(shortfall: Shortfall) {
  (pace, bales) = (words.pace(shortfall.pace), words.bales(shortfall.short))

  <p class="warning" id="earlier-pace">
    "The pace has slowed. At the earlier pace of {pace}, it would take another {bales}."
  </p>
}

// All that the forecast offers to do. `why_not_all` is for a surplus that can't all be released.
view Remedy(
  outlook: Outlook,
  may_count_twice: Bool = false,
  why_not_all: Str,
  statement: Statement,
  season: Overview,
) {
  if not statement.may_change { return }
  match outlook {
    :lasts(_) if may_count_twice => {}  // The surplus may not be there.
    :lasts(spare) => {
      count = min(spare, statement.unrequested)
      if count < spare {
        <p class="muted">{why_not_all}</p>
      } else if count > 0 {
        <p class="muted">"Keep a few in case of a late cold snap."</p>
      }
      if count > 0 {
        <ChangeButton
          change={:release}
          statement={statement}
          season={season}
          label="Release {words.bales(count)}"
          suggested={count}
        />
      }
    }
    :runs_out(_, short) => {
      count = min(short, season.free)
      if count < short {
        <p class="muted">"{words.free(season)} Other owners may release more."</p>
      }
      if count > 0 {
        <ChangeButton
          change={:reserve}
          statement={statement}
          season={season}
          label="Reserve {words.bales(count)}"
          suggested={count}
        />
      }
    }
  }
}
