// The dialog in which a round is chosen, which is also the medal cabinet.
import icons { Icon }
import widgets/dialog
import ./championship { Fixture, fixtures }
import ./entry { Entry, RoundIndex }
import ./friendly { Friendly }
import ./game
import ./opening { open_clearing_win, open_clearing_win_elsewhere, open_wild_card }
import ./save_warning { WarningAtFoot }
import ./saves
import ./wild_card

pub view RoundList(on.close, on.set) {
  live medals =
    List.filled_by(fixtures.size, index => saves.medal(:championship(index))).filter_map(won => won)

  <dialog.Dialog class="wide-dialog" aria-label="The championship" on.close={on.close()}>
    <header>
      <hgroup>
        <h2>"The championship"</h2>
        <p id="tally">
          "{@medals.size} of {fixtures.size} rounds won, {@medals.count(medal => medal == :gold)} with gold"
        </p>
      </hgroup>
      <button class="ghost" on.click={on.close()}>"Close"</button>
    </header>
    <div class="rounds">
      for index, fixture in fixtures key index {
        <RoundCard
          index={index}
          fixture={fixture}
          on.choose={
            open_clearing_win(:championship(index))
            on.close()
          }
        />
      }
    </div>
    <div class="row other-rounds">
      <p><b>"Wild cards. "</b>"A freshly drawn round, just for the glory."</p>
      for caravans in 3..=4 {
        <button
          on.click={
            open_wild_card(caravans)
            on.close()
          }
        >
          <Icon name={icons.dices}/>"Draw {caravans} caravans"
        </button>
      }
      for saved in saves.logbook.begun.reversed() key saved.entered {
        :wild_card(seed, caravans) = saved.entered else continue
        <button
          class="small back-to"
          on.click={
            open_clearing_win_elsewhere(saved.entered)
            on.close()
          }
        >
          "Back to {wild_card.venue(seed, caravans)}"
        </button>
      }
    </div>
    <div class="row other-rounds">
      <p><b>"Friendlies. "</b>"Rounds that you've set, or opened from a link."</p>
      <button
        on.click={
          on.set()
          on.close()
        }
      >
        <Icon name={icons.pencil}/>"Set a round"
      </button>
    </div>
    <div class="friendlies" tabindex="-1" role="group" aria-label="Friendlies">
      for own in saves.logbook.friendlies.reversed() key own {
        <FriendlyCard
          own={own}
          on.choose={
            open_clearing_win(:friendly(own))
            on.close()
          }
        />
      }
    </div>
    <WarningAtFoot/>
  </dialog.Dialog>
}

view RoundCard(index: RoundIndex, fixture: Fixture, on.choose) {
  <button
    id="round-{index + 1}"
    class="plain round sky-{fixture.sky.name}"
    aria-current={game.entered == :championship(index)}
    on.click={on.choose()}
  >
    <span class="postcard">
      <span class="numeral">"{index + 1}"</span>
      <BestMedal entered={:championship(index)}/>
    </span>
    <b>{fixture.venue}</b>
    <small>"{fixture.start.caravan_count()} caravans · record {fixture.record}"</small>
  </button>
}

view FriendlyCard(own: Friendly, on.choose) {
  live is_open = game.entered == :friendly(own)

  <div class="friendly">
    <button class="plain round" aria-current={@is_open} on.click={on.choose()}>
      <b>"{own.start.spelled(" ")} "<span>"→ {own.orders.spelled(" ")}"</span></b>
      <small>"record {own.record}"</small>
      <BestMedal entered={:friendly(own)}/>
    </button>
    <button
      class="ghost icon"
      aria-label="Remove {own.name()}"
      disabled={@is_open}
      on.click={ask_to_remove(own)}
    >
      <Icon name={icons.trash_2}/>
    </button>
  </div>
}

action ask_to_remove(own: Friendly) {
  skip if running

  detail = "{own.name()} will go, along with its run, its medal and its rival."
  if await dialog.confirm(
    "Remove this friendly?",
    detail: detail,
    accept: "Remove",
    is_destructive: true,
  ) {
    saves.remove(own, game.entered)
  }
}

view BestMedal(entered: Entry) {
  if saves.medal(entered) is some(medal) {
    <span class="won" style.background-color={medal.color}>{medal.title}</span>
  }
}
