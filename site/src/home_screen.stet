// The first screen.
import ../../src/account
import ../../src/seasons
import ./layout { Shell }
import ./season_forms { NoSeason }
import ./words

view HomeScreen() at "/" in Shell {
  live me = await Server.account.me()
  live season = await Server.seasons.current()

  if @season is some(season) {
    <p>{words.season_end(season)}</p>
  } else {
    <NoSeason is_farmer={@me.is_farmer}/>
  }
}
