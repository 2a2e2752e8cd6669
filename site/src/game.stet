// The state of the game in progress.
import widgets/toasts
import ./animation
import ./championship { Fixture, fixtures }
import ./commentary
import ./entry { Entry }
import ./field { Camel, Crossing, Field }
import ./friendly
import ./logbook { Bookmark }
import ./medals { Medal }
import ./picks { Picks }
import ./playback
import ./round { Round }
import ./run { Run }
import ./saves
import ./wild_card { CaravanCount, Seed, first_fresh_seed, seed_count }

// What the commentator is talking about.
type Topic = play | undo | comeback | directions(crossings_left: Int) | lost

// If the round last played is a friendly that can't be played, the page opens at the first round.
var last_fixture = saves.runs.last_played.fixture()

pub var entered = if @last_fixture is none { Entry.championship(0) } else { saves.runs.last_played }
pub var fixture = @last_fixture else fixtures[0]
pub var attempt = run.following(@fixture.round(), saves.runs.bookmark(@entered).plan)
var run_picks = Picks()
pub var was_guided = saves.runs.bookmark(@entered).was_guided
var topic = Topic.play

// The run that Start over erased, for as long as Undo will bring it back.
pub var offer: Bookmark? = none

// The walk of a round that's being set. It has the dunes, and the run in play waits untouched.
pub var setting: Run? = none
var setting_picks = Picks()

live bookmark = Bookmark { entered: @entered, plan: @attempt.plan, was_guided: @was_guided }
live saved_bookmark = saves.runs.bookmark(@entered)

// This is by itself so that a move doesn't play the rival's run through again.
live round_in_play = @attempt.round
pub live rival: Run? = if @setting is none { saves.rival(@entered, @round_in_play) } else { none }

pub live record_run = run.following(@round_in_play, @round_in_play.record_plan)

pub live on_dunes = @setting else @attempt
pub live picked = if @setting is none { @run_picks } else { @setting_picks }
pub live carried = @on_dunes.field()
pub live orders: Field? = if @setting is none { @attempt.round.orders } else { none }
pub live is_won = @setting is none and @attempt.is_won()
pub live can_cross = @picked.crossing() is some(crossing) and @carried.allows(crossing)
pub live can_undo = (@setting is none and @offer is not none) or not @on_dunes.plan.is_empty()
pub live medal: Medal? = if @is_won { @attempt.medal(@was_guided) } else { none }

// The round that the setter would have if the words now carried were its orders, if it may be set.
pub live proposed: Round? = if @setting is some(walk) {
  friendly.round_of(walk.round.start, walk.field()) catch _ { none }
} else {
  none
}

// It's none if the setter has walked beyond the longest record.
pub live record: Int? = match @setting {
  none => @attempt.round.record()
  some(walk) if walk.field() == walk.round.start => 0
  some(_) => @proposed?.record()
}

pub live partners: List<Camel> = if @picked.camels is [camel] {
  @carried.partners(camel)
} else {
  []
}

pub live remark: Text = match @topic {
  _ if @setting is some(walk) => commentary.setting(walk)
  :undo => "The stewards have had a look, and that crossing is struck from the score."
  :comeback => commentary.comeback(@attempt.plan.size)
  :directions(crossings_left) => commentary.directions(crossings_left)
  :lost => commentary.lost(@attempt.guide_range())
  :play if @attempt.plan.is_empty() => commentary.welcome(@fixture.venue, @attempt.round)
  :play => commentary.call(@attempt, @attempt.plan.size - 1)
}

// The round that's played is the one that's billed.
tested claim @attempt.round.start == @fixture.start and @attempt.round.record() == @fixture.record

// Only camels that are on the dunes are lined up, and none once they've reached market.
tested claim @picked.camels.all(camel => camel.caravan < @carried.caravan_count())
tested claim if @is_won { @picked.camels.is_empty() }

// While the guide's directions stand, her crossing can be made, and her help has been noted.
// Behind a setting, her camels stay lined up for the player's return.
tested claim if @topic is :directions(_) {
  is_lined_up = @run_picks.crossing() is some(crossing) and @attempt.field().allows(crossing)
  is_lined_up and (@can_cross or @setting is not none) and @was_guided
}

// An offer is of a run in this round, and stands only until the fresh run is begun.
tested claim if @offer is some(erased) { erased.entered == @entered and not @bookmark.is_begun() }

pub fn pick(camel: Camel) {
  if @is_won { return }
  var picks = @picked
  picks.pick(camel)
  line_up(picks)
}

pub fn toggle(camel: Camel) {
  if not @picked.camels.has(camel) { return pick(camel) }
  var picks = @picked
  picks.release(camel.caravan)
  line_up(picks)
}

pub fn clear_picks() { line_up(Picks()) }

fn line_up(take picks: Picks) {
  if @setting is not none {
    @setting_picks = picks
    return
  }

  @run_picks = picks

  // The guide's directions are only true of the camels that she lined up.
  if @topic is :directions(_) { @topic = :play }
}

pub fn ask_guide() {
  way = @attempt.way_to_market() else {
    @topic = :lost
    return
  }

  next = way.first() else return
  @run_picks.pick(next.first)
  @run_picks.pick(next.second)
  @topic = :directions(way.size)
  @was_guided = true
  save()
}

pub fn cross() {
  crossing = @picked.crossing() else return
  if edit @setting is some(walk) {
    if walk.cross(crossing) { show_trade(crossing) }
    return
  }

  if not @attempt.cross(crossing) { return }
  @topic = :play
  show_trade(crossing)
  save()
  if @medal is some(medal) { saves.award(@entered, medal) }
}

fn show_trade(crossing: Crossing) {
  clear_picks()
  animation.toss_slabs(crossing)
}

pub fn undo() {
  if edit @setting is some(walk) {
    if walk.undo() is some(crossing) { show_trade(crossing) }
    return
  }

  if @offer is some(erased) { bring_back(erased) } else { undo_crossing() }
}

fn bring_back(erased: Bookmark) {
  @offer = none
  if not saves.bring_back(erased) { return }
  resume(erased)
  @topic = :comeback
}

fn undo_crossing() {
  crossing = @attempt.undo() else return
  @topic = :undo
  show_trade(crossing)
  save()
}

// A run waits in the logbook until the player comes back to it, unless it's been won.
pub fn open(chosen: Entry) {
  billed = chosen.fixture() else {
    toasts.show("That friendly can't be played with today's word list.", kind: :warning)
    return
  }

  playback.end()
  end_setting()
  if @is_won {
    resume(Bookmark { entered: @entered })
    save()
  }

  if chosen == @entered { return }
  enter(chosen, billed, billed.round())
  save()
}

// Going back to the round in play isn't moving on, so it keeps its run, even a won one.
pub fn go_back_to(chosen: Entry) {
  if chosen != @entered { return open(chosen) }
  playback.end()
  end_setting()
}

// Opens a link's round. That isn't moving on from a win, so every run stays as it is.
pub fn visit(linked: Round) {
  chosen = entry.of(linked)
  billed = if chosen is :championship(index) {
    fixtures[index]
  } else {
    friendly.fixture_of(linked)
  }

  enter(chosen, billed, linked)
  saves.visit(chosen)
}

fn enter(chosen: Entry, billed: Fixture, solved: Round) {
  @entered = chosen
  @fixture = billed
  @attempt = Run(solved)
  resume(@saved_bookmark)
}

pub fn open_next() { open(@entered.next(fresh_seed())) }

pub fn open_wild_card(caravans: CaravanCount) { open(:wild_card(fresh_seed(), caravans)) }

fn fresh_seed() -> Seed {
  first_fresh_seed + Random.below(seed_count - first_fresh_seed)
}

pub fn begin_setting(start: Field) {
  playback.end()
  animation.drop_toss()
  @setting = run.walk_from(start)
  clear_picks()
}

pub fn make_orders() { go_back_to(entry.of(@proposed else return)) }

pub fn end_setting() {
  if @setting.take() is not none { animation.drop_toss() }
}

pub fn start_over() {
  resume(Bookmark { entered: @entered })
  erased = saves.erase(@entered)

  // The second click of a double click erases nothing, so it leaves the first one's offer.
  if erased.is_begun() {
    @offer = if erased.plan.is_empty() { none } else { erased }
  }
}

// Another tab may be playing this round too, and a move from a stale run would erase its crossings.
task follow_other_tabs {
  restart on @saved_bookmark

  if @saved_bookmark != @bookmark {
    @offer = none
    resume(@saved_bookmark)
  }
}

fn resume(from: Bookmark) {
  @attempt = run.following(@attempt.round, from.plan)
  @was_guided = from.was_guided
  @topic = :play
  @run_picks = Picks()
  animation.drop_toss()
}

// Saves a move or a change of round, either of which ends an offer.
fn save() {
  @offer = none
  saves.note(@bookmark)
}
