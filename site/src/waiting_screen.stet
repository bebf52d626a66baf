// The first screen ranks the households that have no interview yet.
import icons { Icon }
import ../../src/board
import ./layout { Shell }

view WaitingScreen() at "/" in Shell {
  live counts = await Server.board.counts()

  <title>"Waiting list"</title>
  <header>
    <h1>"Waiting list"</h1>
    <a class="button primary" href="/intake"><Icon name={icons.plus}/>"New case"</a>
  </header>
  <dl class="stats">
    <div><dt>"Open cases"</dt><dd>"{@counts.open}"</dd></div>
  </dl>
}
