// The commentary box, and the list of the crossings so far.
import ./field { Camel, Field }
import ./run { Run }
import ./teams { team }

// The list has the first `shown` crossings of the run.
pub view Booth(remark: Str, attempt: Run, shown: Int) {
  <aside aria-label="Commentary">
    <div class="commentator">
      <Portrait key={remark}/>
      <h2>"Humphrey Sands" <small>"in the commentary box"</small></h2>
    </div>
    <p id="remark" aria-live="polite">{remark}</p>
    <h3>"Play by play"</h3>
    if shown == 0 {
      <p class="muted">"No crossings yet. The camels are stretching."</p>
    }
    <div class="plays">
      <ol>
        for step, crossing in attempt.plan[..shown] key step {
          <li class="play">
            for camel in [crossing.first, crossing.second] key camel.caravan {
              <Change camel={camel} before={attempt.fields[step]} after={attempt.fields[step + 1]}/>
            }
          </li>
        }
      </ol>
    </div>
  </aside>
}

view Change(camel: Camel, before: Field, after: Field) {
  <span class="change" style.background-color={team(camel.caravan).color}>
    "{before.text(camel.caravan)} › " <b>{after.text(camel.caravan)}</b>
  </span>
}

// His jaw moves for a moment when he's drawn, so a new key makes him speak.
view Portrait() {
  <svg viewBox="0 0 100 100" aria-hidden="true">
    <rect width="100" height="100" fill="#f8c288"/>
    <path fill="#96592b" d="M 37 60 h 26 v 36 h -26 Z"/>
    <path fill="#3d4fc0" d="M 14 100 Q 20 86 37 84 L 50 96 L 63 84 Q 80 86 86 100 Z"/>
    <path
      fill="#74411e"
      d="M 32 28 Q 18 26 18 14 Q 32 14 38 24 M 68 28 Q 82 26 82 14 Q 68 14 62 24"
    />
    <ellipse fill="#b47539" cx="50" cy="42" rx="22" ry="24"/>
    <ellipse fill="#38231f" cx="50" cy="68" rx="14" ry="7"/>
    <path class="jaw" fill="#cf9555" d="M 34 66 Q 50 74 66 66 Q 64 80 50 80 T 34 66"/>
    <path fill="#e3b073" d="M 30 60 Q 30 45 50 45 T 70 60 Q 68 73 50 68 Q 32 73 30 60"/>
    <path fill="white" d="M 34 37 a 6 6 0 0 0 12 0 Z M 54 37 a 6 6 0 0 0 12 0 Z"/>
    <path fill="#241a2e" d="M 37 37 a 3 4 0 0 0 6 0 Z M 57 37 a 3 4 0 0 0 6 0 Z"/>
    <g fill="none" stroke="#241a2e" stroke-linecap="round">
      <path
        stroke-width="2"
        d="M 33 37 h 14 m 6 0 h 14 M 40 53 l 5 3 M 60 53 l -5 3 M 50 61 v 6 M 25 46 Q 18 70 28 75"
      />
      <path stroke-width="4" d="M 26 38 C 24 6 76 6 74 38"/>
      <path stroke-width="9" d="M 26 36 v 10 M 74 36 v 10 M 28 75 h 3"/>
    </g>
  </svg>
}
