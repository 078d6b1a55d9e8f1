// An owner starts at their own hay, and the farm is sent on to its pickups.
import router
import ../../src/account
import ../../src/reservations
import ../../src/seasons
import ./hay_screen { Hay }
import ./layout { Shell }
import ./season_forms { NoSeason }

view HomeScreen() at "/" in Shell {
  live me = await Server.account.me()
  live season = await Server.seasons.current()
  live statement = await Server.reservations.statement(none)

  task send_farm_on {
    run while @me.is_farm

    router.replace("/pickups")
  }

  if @me.is_farm { return }
  if @season is some(season) {
    <Hay title="Your hay" statement={@statement} season={season}/>
  } else {
    <NoSeason is_farmer={@me.is_farmer}/>
  }
}
