// The round in play and its run, which is saved at each move and shared with other tabs.
import ./animation
import ./board { Board, Move }
import ./championship { Fixture, fixtures }
import ./commentary
import ./entry { Entry }
import ./field { Crossing }
import ./logbook { Bookmark }
import ./medals { Medal }
import ./round { Round }
import ./run { Run }
import ./saves

// What the commentator is talking about.
type Topic = play | undo | comeback | directions(crossings_left: Int) | lost

// If the round last played is a friendly that can't be played, the page opens at the first round.
var last_fixture = saves.logbook.last_played.fixture()

pub var entered = if @last_fixture is none {
  Entry.championship(0)
} else {
  saves.logbook.last_played
}

pub var fixture = @last_fixture else fixtures[0]
pub var board = Board(run.following(@fixture.round(), saves.logbook.bookmark(@entered).plan))
pub var was_guided = saves.logbook.bookmark(@entered).was_guided
var topic = Topic.play

// The run that Start over erased, for as long as Undo will bring it back.
pub var offer: Bookmark? = none

pub live attempt = @board.attempt
pub live is_won = @attempt.is_won()
pub live medal: Medal? = @attempt.medal(@was_guided)

live bookmark = Bookmark { entered: @entered, plan: @attempt.plan, was_guided: @was_guided }
live saved_bookmark = saves.logbook.bookmark(@entered)

// This is by itself so that a move doesn't play the rival's run through again.
live round_in_play = @attempt.round
pub live rival: Run? = saves.rival(@entered, @round_in_play)

pub live record_run = run.following(@round_in_play, @round_in_play.record_plan)

pub live remark: Text = match @topic {
  :undo => "The stewards have had a look, and that crossing is struck from the score."
  :comeback => commentary.comeback(@attempt.plan.size)
  :directions(crossings_left) => commentary.directions(crossings_left)
  :lost => commentary.lost(@attempt.guide_range())
  :play if @attempt.plan.is_empty() => commentary.welcome(@fixture.venue, @attempt.round)
  :play => commentary.call(@attempt, @attempt.plan.size - 1)
}

// The round that's played is the one that's billed.
tested claim @attempt.round.start == @fixture.start and @attempt.round.record() == @fixture.record

// While the guide's directions stand, her crossing can be made, and her help has been noted.
tested claim if @topic is :directions(_) { @board.can_cross() and @was_guided }

// An offer is of a run in this round, and stands only until the fresh run is begun.
tested claim if @offer is some(erased) { erased.entered == @entered and not @bookmark.is_begun() }

pub fn make(move: Move) {
  if move == :undo and @offer is some(erased) { return bring_back(erased) }
  if move != :undo and @is_won { return }
  match @board.make(move) {
    :nothing => {}

    // The guide's directions are only true of the camels that she lined up.
    :picks_changed => if @topic is :directions(_) { @topic = :play }
    :undone(crossing) => show_and_save(crossing, :undo)
    :crossed(crossing) => {
      show_and_save(crossing, :play)
      if @medal is some(medal) { saves.award(@entered, medal) }
    }
  }
}

fn show_and_save(traded: Crossing, topic: Topic) {
  @topic = topic
  animation.toss_slabs(traded)
  save()
}

pub fn ask_guide() {
  way = @attempt.way_to_market() else {
    @topic = :lost
    return
  }

  next = way.first() else return
  for camel in [next.first, next.second] { _ = @board.make(:pick(camel)) }
  @topic = :directions(way.size)
  @was_guided = true
  save()
}

fn bring_back(erased: Bookmark) {
  @offer = none
  if not saves.bring_back(erased) { return }
  resume(erased)
  @topic = :comeback
}

pub fn clear_any_win() {
  if not @is_won { return }
  resume(Bookmark { entered: @entered })
  save()
}

// Makes a round the one in play, with any run that it has. opening.stet decides what's then saved.
pub fn enter(chosen: Entry, billed: Fixture, solved: Round) {
  @entered = chosen
  @fixture = billed
  @board = Board(Run(solved))
  resume(@saved_bookmark)
}

pub fn start_over() {
  resume(Bookmark { entered: @entered })
  erased = saves.erase(@entered)

  // The second click of a double click erases nothing, so it leaves the first one's offer.
  if erased.is_begun() {
    @offer = if erased.plan.is_empty() { none } else { erased }
  }
}

// Another tab may be playing this round too, and a move from a stale run would erase its crossings.
task follow_other_tabs {
  restart on @saved_bookmark

  if @saved_bookmark != @bookmark {
    @offer = none
    resume(@saved_bookmark)
  }
}

fn resume(from: Bookmark) {
  @board = Board(run.following(@attempt.round, from.plan))
  @was_guided = from.was_guided
  @topic = :play
  animation.drop_toss()
}

// Saves a move or a change of round, either of which ends an offer.
pub fn save() {
  @offer = none
  saves.note(@bookmark)
}
