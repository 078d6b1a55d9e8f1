// The first screen.
import ../../src/account
import ../../src/reservations
import ../../src/seasons
import ./hay_screen { Hay }
import ./layout { Shell }
import ./season_forms { NoSeason }

view HomeScreen() at "/" in Shell {
  live me = await Server.account.me()
  live season = await Server.seasons.current()
  live statement = await Server.reservations.statement(none)

  if @season is some(season) {
    <Hay title="Your hay" statement={@statement} season={season}/>
  } else {
    <NoSeason is_farmer={@me.is_farmer}/>
  }
}
