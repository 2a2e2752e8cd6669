// The strip above the picture, with each team's word and order, the crossings and the record.
import ./field { Caravan, Field }
import ./teams { team }

pub view ScoreStrip(carried: Field, orders: Field, crossings: Int, record: Int) {
  <section class="strip" aria-label="Score">
    <ul>
      for caravan in 0..carried.caravan_count() {
        <TeamScore caravan={caravan} word={carried.text(caravan)} order={orders.text(caravan)}/>
      }
    </ul>
    <dl>
      <div><dt>"Crossings"</dt><dd id="crossings">"{crossings}"</dd></div>
      <div class="record"><dt>"Record"</dt><dd id="record">"{record}"</dd></div>
    </dl>
  </section>
}

view TeamScore(caravan: Caravan, word: Str, order: Str) {
  <li class.ready={word == order} style.background-color={team(caravan).color}>
    <small>{team(caravan).title}</small>
    <b>
      if word == order { "{word} ✓" } else { "{word} → {order}" }
    </b>
  </li>
}
