// Trading Letters on the Dunes: a word puzzle that's covered like a championship.
import icons { Icon }
import widgets/dialog
import widgets/shortcuts
import widgets/toasts
import widgets/tooltips
import ./booth { Booth }
import ./desk { Desk }
import ./dunes
import ./game
import ./help { Help }
import ./keys
import ./overwriting
import ./playback
import ./replay { Replay }
import ./round_list { RoundList }
import ./save_warning { WarningInSky }
import ./saves
import ./score_strip { ScoreStrip }
import ./sharing { BrowserCopier, Copier, Share }
import ./stage { Stage }
import ./starting_words { StartingWords }

with Copier = BrowserCopier {}

// No save is written over unless it's been compared, by a tab that has heard from the others.
claim before Storage.set_if_unchanged(_, _, _, _) { overwriting.hear_other_tabs returned _ }

view Page() {
  var shows_rounds = false
  var asks_for_words = false
  var help_topic: help.Topic? = none
  var listener = shortcuts.Listener()

  <div
    class="page dark"
    class.saving={saves.is_saving}
    on.keydown={
      shortcut = @listener.press(event, keys.available()) else return

      // A key that's held acts once, unless it's sliding a caravan.
      if not event.repeat or shortcut is :slide(_) { keys.run(shortcut) }
    }
  >
    <header class="masthead">
      <hgroup>
        <h1>"Trading Letters " <em>"on the Dunes"</em></h1>
        <p id="fixture">{dunes.coverage.title}</p>
      </hgroup>
      <div class="row">
        <button class="ghost small" on.click={@shows_rounds = true}>
          <Icon name={icons.trophy}/>"Rounds"
        </button>
        <Share/>
        <button class="ghost small" on.click={@help_topic = :words}>
          <Icon name={icons.book_open}/>"Word list"
        </button>
        <button class="ghost small" on.click={@help_topic = :rules}>
          <Icon name={icons.info}/>"How to play"
        </button>
      </div>
    </header>
    <main tabindex="-1" class="sky-{game.fixture.sky.name}">
      if playback.tape is some(tape) {
        <Replay
          attempt={tape.attempt}
          rival={game.rival?.plan.size}
          is_rivals={tape.is_rivals}
          on.close={playback.end()}
        />
      } else {
        <Live/>
      }
    </main>
    if @shows_rounds {
      <RoundList on.close={@shows_rounds = false} on.set={@asks_for_words = true}/>
    }
    if @asks_for_words { <StartingWords on.close={@asks_for_words = false}/> }
    if @help_topic is some(topic) {
      <Help first_topic={topic} on.close={@help_topic = none}/>
    }
    <dialog.ConfirmDialog/>
    <toasts.ToastList class.under-warning={saves.trouble is not none}/>
    <tooltips.Tooltips/>
  </div>
}

view Live() {
  <div class="arena">
    <ScoreStrip
      carried={dunes.carried}
      orders={dunes.coverage.orders}
      crossings={dunes.attempt.plan.size}
      record={dunes.coverage.record}
      rival={dunes.coverage.rival}
    />
    <div class="screen">
      <Stage key={dunes.course}/>
      <WarningInSky/>
      if dunes.coverage.prospect is some(prospect) { <p id="prospect" role="status">{prospect}</p> }
    </div>
    <Desk/>
  </div>
  <Booth remark={dunes.coverage.remark} attempt={dunes.attempt} shown={dunes.attempt.plan.size}/>
}
