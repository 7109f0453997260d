// The first screen lists the candidates.
import ../../src/academy
import ./layout { Shell }

view ReadinessScreen() at "/" in Shell {
  live roster = await Server.academy.roster()

  <h1>"Candidates"</h1>
  <ul class="list">
    for entry in @roster?.entries else [] { <li>{entry.name}</li> }
  </ul>
}
