.rounds {
  display: grid;
  grid-template-columns: repeat(auto-fill, minmax(min(170px, 45%), 1fr));
  gap: 10px;
}

.round {
  display: grid;
  grid-template-columns: 100%;
  gap: 0;
  align-content: start;
  overflow: hidden;
  padding: 0 0 8px;
  border-radius: 10px;
  background: var(--studio);
  text-align: left;
}

.round:hover { filter: brightness(1.15) }
.round[aria-current="true"] { box-shadow: 0 0 0 3px var(--gold) }
.round b, .round small { padding-inline: 10px }
.round small { color: var(--muted-foreground) }

.postcard {
  display: flex;
  align-items: center;
  justify-content: space-between;
  height: 62px;
  margin-bottom: 6px;
  padding-inline: 10px;
  background:
    radial-gradient(70% 55% at 15% 110%, var(--crest) 98%, transparent),
    radial-gradient(70% 70% at 85% 115%, var(--hollow) 98%, transparent),
    linear-gradient(var(--zenith), var(--horizon) 75%);
}

.numeral {
  width: 32px;
  border-radius: 50%;
  background: var(--studio);
  font-weight: 800;
  line-height: 32px;
  text-align: center;
}

.won {
  padding: 2px 10px;
  border: 2px solid var(--ink);
  border-radius: 1rem;
  color: var(--ink);
  font-weight: 800;
}

.other-rounds p { flex: 1 1 16rem; margin: 0 }

.friendlies { display: grid; gap: 8px; outline: none }
.friendlies:empty { display: none }
.friendly { display: flex; gap: 6px; align-items: center }
.friendly .round { flex: 1; grid-template-columns: 1fr auto; align-items: center; padding: 6px 0 }
.friendly b { grid-column: span 2; font-size: 0.9rem }
.friendly b span { display: inline-block }
.friendly .won { margin-right: 10px; padding-block: 0; font-size: 0.8rem }
