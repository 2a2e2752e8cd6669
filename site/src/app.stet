// Trading Letters on the Dunes: a word puzzle that's covered like a championship.
import widgets/tooltips
import ./game
import ./booth { Booth }
import ./desk { Desk }
import ./stage { Stage }
import ./score_strip { ScoreStrip }

view Page() {
  <div class="page dark">
    <header>
      <hgroup>
        <h1>"Trading Letters " <em>"on the Dunes"</em></h1>
        <p id="fixture">{game.fixture.venue}</p>
      </hgroup>
    </header>
    <main class="sky-{game.fixture.sky.name}">
      <div class="broadcast">
        <ScoreStrip
          carried={game.carried}
          orders={game.orders}
          crossings={game.attempt.plan.size}
          record={game.attempt.round.record()}
        />
        <Stage/>
        <Desk/>
      </div>
      <Booth remark={game.remark} attempt={game.attempt} shown={game.attempt.plan.size}/>
    </main>
    <tooltips.Tooltips/>
  </div>
}
