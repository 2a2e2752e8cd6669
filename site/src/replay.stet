// The slow replay of a run, which takes the place of the live picture.
import icons { Icon }
import ./animation
import ./booth { Booth }
import ./commentary
import ./field { Camel, Caravan, Field }
import ./footage
import ./journey
import ./layout
import ./picture { Picture }
import ./run { Run }
import ./save_warning { WarningInSky }
import ./score_strip { ScoreStrip }
import ./scribbles { JourneyScribbles, RouteScribbles }
import ./teams { team }

const milliseconds_a_crossing = 6000.0
const ticks_a_crossing = 100
const place_names: List<Text> = ["1st", "2nd", "3rd", "4th"]

// `rival` is how many crossings the round's rival took.
pub view Replay(attempt: Run, rival: Int?, is_rivals: Bool, on.close) {
  var time = 0.0
  var is_playing = true

  // The slab that the commentator is following, known by the camel that it set out on.
  var followed = journey.travelers(attempt.plan)[0].origin()

  live length = F64(attempt.plan.size)
  live frame = footage.frame_at(attempt, @time)
  live last_tick = attempt.plan.size * ticks_a_crossing
  live tick = (@time * F64(ticks_a_crossing)).round().to_int_clamped(0, @last_tick)
  live remark = if @time < @length {
    commentary.call(attempt, @frame.step)
  } else {
    commentary.summing_up(attempt, journey.starting_on(@followed, attempt.plan))
  }

  task roll {
    run while @is_playing

    var last_frame = await animation.next_frame()
    while @time < @length {
      now = await animation.next_frame()

      // A hidden tab gets no frames, and shouldn't miss the replay.
      @time = min(@time + min(now - last_frame, 250.0) / milliseconds_a_crossing, @length)
      last_frame = now
    }

    @is_playing = false
  }

  fn play_or_pause() {
    if @time >= @length { @time = 0.0 }
    @is_playing = not @is_playing
  }

  fn wind_to(chosen_tick: Int) {
    @time = F64(chosen_tick) / F64(ticks_a_crossing)
    @is_playing = false
  }

  <div class="arena">
    <ScoreStrip
      carried={@frame.scene.field}
      orders={attempt.round.orders}
      crossings={@frame.made}
      record={attempt.round.record()}
      rival={rival}
    />
    <div class="screen">
      <svg
        class="stage"
        viewBox="0 0 {layout.width} {layout.height}"
        role="img"
        aria-label="The replay"
      >
        <Picture scene={@frame.scene} orders={attempt.round.orders}>
          view overlay() {
            if @frame.is_meeting {
              <RouteScribbles scene={@frame.scene} crossing={attempt.plan[@frame.step]}/>
            }
            <JourneyScribbles
              key={@followed.index()}
              scene={@frame.scene}
              slab={journey.starting_on(@followed, attempt.plan[..@frame.made])}
            />
          }
        </Picture>
      </svg>
      <WarningInSky/>
      <p class="caption" class.theirs={is_rivals}>
        if is_rivals { "Your rival's run" } else { "Replay" }
        " · crossing {@frame.step + 1} of {attempt.plan.size}"
      </p>
    </div>
    <section class="desk replaying" aria-label="Replay controls">
      <div class="row transport">
        <button class="play" autofocus on.click={play_or_pause()}>
          if @is_playing {
            <Icon name={icons.pause}/>"Pause"
          } else {
            <Icon name={icons.play}/>"Play"
          }
        </button>
        <input
          type="range"
          aria-label="Moment"
          min="0"
          max={@last_tick}
          value={@tick}
          on.input={wind_to(value)}
        />
        <button class="primary" on.click={on.close()}>"Back to live"</button>
      </div>
      <LetterChoice attempt={attempt} followed={edit @followed}/>
    </section>
  </div>
  <Booth remark={@remark} attempt={attempt} shown={@frame.made}/>
}

view LetterChoice(attempt: Run, edit followed: Camel) {
  live start = attempt.round.start
  live origins = journey.travelers(attempt.plan).map(slab => slab.origin())

  <div class="row follow" role="group" aria-label="Follow a letter">
    <span class="muted">"Follow a letter"</span>
    for origin in @origins key origin.index() {
      letter = Char(@start.letter(origin))
      has_twin = @origins.count(other => @start.letter(other) == @start.letter(origin)) > 1
      <button
        class="small"
        aria-label="{letter} from {team(origin.caravan).title} camel {origin.place + 1}"
        aria-pressed={origin == @followed}
        on.click={@followed = origin}
      >
        "{letter}"
        if has_twin {
          <small>" {place_names[origin.place]} in {starting_word(@start, origin.caravan)}"</small>
        }
      </button>
    }
  </div>
}

// A friendly's words may repeat, and then only the team tells them apart.
fn starting_word(start: Field, caravan: Caravan) -> Text {
  word = start.text(caravan)
  is_repeated = start.spelled(" ").split(' ').list().count(other => other == word) > 1
  if is_repeated { "{team(caravan).title}'s {word}" } else { word }
}
