// What's on the dunes: a round that's being set if there is one, and otherwise the round in play.
// The views read this, and make their moves through it, so that they needn't know which.
import ./board { Move }
import ./commentary
import ./field { Camel, Field }
import ./game
import ./medals { Medal }
import ./round { longest_record }
import ./setting

// What the page says and offers around a board.
pub data Coverage {
  title: Text,
  remark: Text,
  record: Int?,
  can_undo: Bool,
  can_share: Bool = false,
  has_guide: Bool = false,
  orders: Field? = none,
  medal: Medal? = none,

  // How many crossings the rival took.
  rival: Int? = none,

  // The hint is shown while no camel is picked, and the prospect is shown in the sky.
  hint: Text? = none,
  prospect: Text? = none,
}

pub live coverage = match setting.walk {
  some(walk) => Coverage {
    title: "Setting a round",
    remark: commentary.setting(walk),
    record: setting.record,
    can_undo: not walk.plan.is_empty(),
    prospect: prospect(setting.record),
  }
  none => Coverage {
    title: "{game.entered.title()} · {game.fixture.venue}",
    remark: game.remark,
    record: game.attempt.round.record(),
    can_undo: game.offer is not none or not game.attempt.plan.is_empty(),
    can_share: true,
    has_guide: true,
    orders: game.attempt.round.orders,
    medal: game.medal,
    rival: game.rival?.plan.size,
    hint: hint(),
  }
}

// The caravans set out afresh whenever this changes.
pub live course = (game.entered, setting.walk?.round.start)

live board = setting.board else game.board
pub live attempt = @board.attempt
pub live picked = @board.picks
pub live carried = @attempt.field()
pub live can_cross = @board.can_cross()

pub live partners: List<Camel> = if @picked.camels is [camel] {
  @carried.partners(camel)
} else {
  []
}

// Only camels that are on the dunes are lined up, and none once they've reached market.
tested claim @picked.camels.all(camel => camel.caravan < @carried.caravan_count())
tested claim if @coverage.medal is not none { @picked.camels.is_empty() }

pub fn make(move: Move) {
  if setting.board is none { game.make(move) } else { setting.make(move) }
}

fn hint() -> Text? {
  if game.offer is some(erased) {
    crossings = erased.plan.size.with_noun("crossing", "crossings")
    return "You've started over. Undo will bring back your run of {crossings}."
  }

  if game.entered != :championship(0) or not game.attempt.plan.is_empty() { return none }
  "The market wants MALT. Pick the S of SALT and the M of MOLE, and cross them."
}

// Why the words that a setter's caravans carry can or can't be the orders.
fn prospect(record: Int?) -> Text {
  match record {
    none => "Too far: these would take more than {longest_record} crossings."
    some(0) => "These are the starting words. Cross to change them."
    some(fewest) => "As orders, these would take {fewest.with_noun("crossing", "crossings")}."
  }
}
