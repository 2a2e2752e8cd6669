// The dialog in which a round is chosen, which is also the medal cabinet.
import icons { Icon }
import widgets/dialog
import ./championship { Fixture, fixtures }
import ./friendly { Friendly }
import ./game
import ./opening { open_clearing_win, open_clearing_win_elsewhere, open_wild_card }
import ./save_warning { SaveWarning }
import ./saves
import ./wild_card

pub view RoundList(on.close, on.set) {
  live medals = fixtures.filter_map(fixture => saves.medal_at(fixture.venue))

  <dialog.Dialog class="wide-dialog" aria-label="The championship" on.close={on.close()}>
    <header>
      <hgroup>
        <h2>"The championship"</h2>
        <p id="tally">
          "{@medals.size} of {fixtures.size} rounds won, {@medals.count(medal => medal == :gold)} with gold"
        </p>
      </hgroup>
      <button class="ghost" on.click={on.close()}>"Close"</button>
    </header>
    <div class="rounds">
      for index, fixture in fixtures key index {
        <RoundCard
          number={index + 1}
          fixture={fixture}
          on.choose={
            open_clearing_win(:championship(index))
            on.close()
          }
        />
      }
    </div>
    <div class="row wild-cards">
      <p><b>"Wild cards. "</b>"A freshly drawn round, just for the glory."</p>
      for caravans in 3..=4 {
        <button
          on.click={
            open_wild_card(caravans)
            on.close()
          }
        >
          <Icon name={icons.dices}/>"Draw {caravans} caravans"
        </button>
      }
      for saved in saves.runs.begun.reversed() key saved.entered {
        :wild_card(seed, caravans) = saved.entered else continue
        <button
          class="small unfinished"
          on.click={
            open_clearing_win_elsewhere(saved.entered)
            on.close()
          }
        >
          "Back to {wild_card.venue(seed, caravans)}"
        </button>
      }
    </div>
    <div class="row wild-cards">
      <p><b>"Friendlies. "</b>"Rounds that you've set, or opened from a link."</p>
      <button
        on.click={
          on.set()
          on.close()
        }
      >
        <Icon name={icons.pencil}/>"Set a round"
      </button>
    </div>
    <div class="friendlies" tabindex="-1" role="group" aria-label="Friendlies">
      for own in saves.runs.friendlies.reversed() key own {
        <FriendlyCard
          own={own}
          on.choose={
            open_clearing_win(:friendly(own))
            on.close()
          }
        />
      }
    </div>
    <SaveWarning/>
  </dialog.Dialog>
}

view RoundCard(number: Int, fixture: Fixture, on.choose) {
  <button
    id="round-{number}"
    class="plain round sky-{fixture.sky.name}"
    aria-current={fixture.venue == game.fixture.venue}
    on.click={on.choose()}
  >
    <span class="postcard">
      <span class="numeral">"{number}"</span>
      <BestMedal medal_key={fixture.venue}/>
    </span>
    <b>{fixture.venue}</b>
    <small>"{fixture.start.caravan_count()} caravans · record {fixture.record}"</small>
  </button>
}

view FriendlyCard(own: Friendly, on.choose) {
  live is_open = game.entered == :friendly(own)

  <div class="friendly">
    <button class="plain round" aria-current={@is_open} on.click={on.choose()}>
      <b>"{own.start.spelled(" ")} "<span>"→ {own.orders.spelled(" ")}"</span></b>
      <small>"record {own.record}"</small>
      <BestMedal medal_key={own.name()}/>
    </button>
    <button
      class="ghost icon"
      aria-label="Remove {own.name()}"
      disabled={@is_open}
      on.click={ask_to_remove(own)}
    >
      <Icon name={icons.trash_2}/>
    </button>
  </div>
}

action ask_to_remove(own: Friendly) {
  skip if running

  detail = "{own.name()} will go, along with its run, its medal and its rival."
  if await dialog.confirm(
    "Remove this friendly?",
    detail: detail,
    accept: "Remove",
    is_destructive: true,
  ) {
    saves.remove(own, game.entered)
  }
}

view BestMedal(medal_key: Str) {
  if saves.medal_at(medal_key) is some(medal) {
    <span class="won" style.background-color={medal.color}>{medal.title}</span>
  }
}
