// The first screen ranks the households that have no interview yet.
import ../../src/board
import ./layout { Shell }

view WaitingScreen() at "/" in Shell {
  live counts = await Server.board.counts()

  <title>"Waiting list"</title>
  <h1>"Waiting list"</h1>
  <dl class="stats">
    <div><dt>"Open cases"</dt><dd>"{@counts.open}"</dd></div>
  </dl>
}
