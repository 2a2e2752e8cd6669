// The controls under the picture: the preview of a crossing, and the buttons.
import icons { Icon }
import ./dunes
import ./field { Camel, Field }
import ./game
import ./medals { Medal }
import ./opening { open_next, open_proposed }
import ./playback
import ./setting
import ./teams { team }
import ./words

pub view Desk() {
  <section class="desk" aria-label="Controls">
    <div class="planning">
      if dunes.coverage.medal is some(medal) { <Result medal={medal}/> } else { <NextCrossing/> }
    </div>
    if setting.walk is none { <Tools/> } else { <SettingTools/> }
  </section>
}

view NextCrossing() {
  <div class="previews" role="status">
    if dunes.picked.crossing() is some(crossing) {
      next = dunes.carried.after(crossing)
      <Preview camel={crossing.first} next={next}/>
      <Preview camel={crossing.second} next={next}/>
    } else {
      <p class="prompt">{prompt()}</p>
    }
  </div>
  <button class="primary big" disabled={not dunes.can_cross} on.click={dunes.make(:cross)}>
    <Icon name={icons.shuffle}/>"Cross"
  </button>
}

view Result(medal: Medal) {
  <div class="previews"><p class="prompt" id="verdict">{verdict(medal)}</p></div>
  <div class="onward">
    <button class="big" on.click={playback.begin(game.attempt)}>
      <Icon name={icons.clapperboard}/>"Slow replay"
    </button>
    <button class="primary big" autofocus aria-describedby="verdict" on.click={open_next()}>
      "Next round"<Icon name={icons.arrow_right}/>
    </button>
  </div>
}

view Tools() {
  <div class="row tools">
    <UndoButton/>
    <button class="ghost small" on.click={game.start_over()}>
      <Icon name={icons.rotate_ccw}/>"Start over"
    </button>
    if not game.is_won {
      <button
        class="ghost small"
        disabled={game.attempt.plan.is_empty()}
        on.click={playback.begin(game.attempt)}
      >
        <Icon name={icons.clapperboard}/>"Slow replay"
      </button>
      <button
        class="ghost small end"
        data-tip="She lines up a best crossing, but this run can't then win gold."
        on.click={game.ask_guide()}
      >
        <Icon name={icons.compass}/>"Ask the guide"
      </button>
    } else if game.attempt.plan.size > game.attempt.round.record() {
      <button class="ghost small end" on.click={playback.begin(game.record_run)}>
        <Icon name={icons.trophy}/>"Watch the record run"
      </button>
    }
    if game.is_won and game.rival is some(theirs) {
      <button class="ghost small end" on.click={playback.begin(theirs, is_rivals: true)}>
        <Icon name={icons.swords}/>"Watch their run"
      </button>
    }
  </div>
}

view SettingTools() {
  <div class="row tools">
    <UndoButton/>
    <button class="ghost small" on.click={setting.end()}>
      <Icon name={icons.x}/>"Cancel"
    </button>
    <button
      class="small end"
      disabled={setting.proposed is none}
      aria-describedby="prospect"
      on.click={open_proposed()}
    >
      <Icon name={icons.flag}/>"Make these the orders"
    </button>
  </div>
}

view UndoButton() {
  <button class="ghost small" disabled={not dunes.coverage.can_undo} on.click={dunes.make(:undo)}>
    <Icon name={icons.undo_2}/>"Undo"
  </button>
}

fn verdict(medal: Medal) -> Text {
  crossings = game.attempt.plan.size
  extra = crossings - game.attempt.round.record()
  standing = if extra == 0 { "which equals the record" } else { "{extra} more than the record" }
  help = if game.was_guided { ", with the guide's help" } else { "" }
  "{medal.title}! Home in {crossings.with_noun("crossing", "crossings")}, {standing}{help}.{against_rival(crossings)}"
}

fn against_rival(crossings: Int) -> Text {
  lead = (game.rival?.plan.size else return "") - crossings
  if lead == 0 { return " You're level with your rival." }
  " You're {lead.abs()} {if lead > 0 { "ahead of" } else { "behind" }} your rival."
}

fn prompt() -> Text {
  if dunes.picked.camels.is_empty() and dunes.coverage.hint is some(hint) { return hint }
  camel = dunes.picked.camels.last()
    else return "Pick a camel, then one from another caravan, to trade their letters."
  letter = Char(dunes.carried.letter(camel))
  if dunes.partners.is_empty() {
    return "No trade of this {letter} makes two new words yet. Try another camel."
  }

  "Who takes the {letter}? Any camel under a ▼ can."
}

// What one caravan would walk on as.
view Preview(camel: Camel, next: Field) {
  live is_listed = words.is_listed(next.word(camel.caravan))

  <p class="preview" class.refused={not @is_listed} style.border-color={team(camel.caravan).color}>
    <span class="was">"{dunes.carried.text(camel.caravan)} → "</span>
    <b>
      for place, letter in next.word(camel.caravan) key place {
        <span class.traded={place == camel.place}>"{Char(letter)}"</span>
      }
    </b>
    <small>
      if @is_listed { " ✓ on the list" } else { " ✗ not on the list" }
    </small>
  </p>
}
