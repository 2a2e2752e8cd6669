// The strip above the picture, with each team's word and order, the crossings and the record.
import ./field { Caravan, Field }
import ./round { longest_record }
import ./teams { team }

// A round that's being set has no orders, and may have no record within the limit.
pub view ScoreStrip(
  carried: Field,
  orders: read Field?,
  crossings: Int,
  record: Int?,
  rival: Int?,
) {
  <section class="strip" aria-label="Score">
    <ul>
      for caravan in 0..carried.caravan_count() {
        <TeamScore caravan={caravan} word={carried.text(caravan)} order={orders?.text(caravan)}/>
      }
    </ul>
    <dl>
      <div><dt>"Crossings"</dt><dd id="crossings">"{crossings}"</dd></div>
      <div class="record">
        <dt>"Record"</dt>
        <dd id="record">
          if record is some(fewest) { "{fewest}" } else { "Over {longest_record}" }
        </dd>
      </div>
      if rival is some(theirs) {
        <div class="rival"><dt>"Rival"</dt><dd id="rival">"{theirs}"</dd></div>
      }
    </dl>
  </section>
}

view TeamScore(caravan: Caravan, word: Str, order: Text?) {
  <li class.ready={word == order} style.background-color={team(caravan).color}>
    <small>{team(caravan).title}</small>
    <b>
      match order {
        none => "{word}"
        some(ordered) => if word == ordered { "{word} ✓" } else { "{word} → {ordered}" }
      }
    </b>
  </li>
}
