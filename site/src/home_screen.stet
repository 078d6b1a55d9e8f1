// The first screen.
import ../../src/account
import ../../src/seasons
import ./layout { Shell }
import ./season_forms { OpenSeasonForm }
import ./words

view HomeScreen() at "/" in Shell {
  live me = await Server.account.me()
  live season = await Server.seasons.current()

  if @season is some(season) {
    <p>{words.season_end(season)}</p>
  } else if @me.is_farmer {
    <h1>"Open the order book"</h1>
    <OpenSeasonForm/>
  } else {
    <p class="empty">"The farmer hasn't opened a season yet. Check back soon."</p>
  }
}
