// The first screen lists the candidates.
import ../../src/candidates
import ./layout { Shell }

view ReadinessScreen() at "/" in Shell {
  live names = await Server.candidates.names()

  <h1>"Candidates"</h1>
  <ul class="list">
    for i, name in @names key i { <li>{name}</li> }
  </ul>
}
