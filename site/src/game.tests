// Plays the page beside a plain model of the game, which shares nothing with it but the word list.
import test_tabs { BrowserTab, css, open_tab }
import ./helpers { slabs, trade }
import ./words

// `best` is a record run, and `idle` is a crossing that changes nothing at the start.
table Puzzle | card: Str          | start: Str            | orders: Str           | record: Int | best: Str        | idle: Str {
  small      | "#round-1"         | "SALT MOLE ROPE"      | "MALT POLE ROSE"      | 2           | "1121-2133"      | "1323"
  large      | "#round-7"         | "ROSE BEAD MOON HILL" | "NOSE BEAR HOOD MILL" | 3           | "1124-1134-3141" | "1232"
  own        | ".friendly .round" | "GOLD SAND TENT"      | "SOLD TANG DENT"      | 3           | "1131-2431-1121" | "2333"
}

// Two random camels can seldom cross, so `trade` chooses among the pairs that can.
type Step =
  | click(u8)
  | cross
  | trade(u8)
  | follow_guide
  | undo
  | start_over
  | reload
  | open(Puzzle)
  | link(Puzzle, wasted: Wasted?)
  | set_and_cancel
  | remove_friendly

// How many more crossings than the record a link's run has.
type Wasted = Int where 0 <= it <= 2
type Steps = List<Step> where it.size <= 12

const listed = Set.of(words.all())
const medal_names: List<Text> = ["", "Bronze", "Silver", "Gold"]

// A camel is a position in a text such as "SALT MOLE ROPE", and a medal is one in `medal_names`.
data Model {
  puzzle: Puzzle = :small,
  history: List<Text> = [],
  lined_up: List<Int> = [],
  had_help: Bool = false,
  cabinet: List<Int> = [0, 0, 0],
  rivals: List<Int?> = [none, none, none],
  lists_friendly: Bool = false,

  // Each other puzzle's `history` and `had_help`.
  set_aside: List<(List<Text>, Bool)> = [([], false), ([], false), ([], false)],

  // The same of the run that Start over erased, while Undo can bring it back.
  erased: (List<Text>, Bool)? = none,
}

fn Model.now(self) -> Text { @history.last() else @puzzle.start }

fn Model.camels(self) -> List<Int> {
  List.filled_by(@now().size, i => Int(i)).filter(i => i % 5 != 4)
}

fn Model.swapped(self, a: Int, b: Int) -> Text {
  var letters = @now().into_bytes()
  letters.swap(a, b)
  letters.utf8_lossy()
}

fn Model.can_trade(self, a: Int, b: Int) -> Bool {
  a / 5 != b / 5 and @swapped(a, b).split(' ').list().all(word => listed.has(word))
}

fn Model.medal(self) -> Int {
  if @now() != @puzzle.orders { return 0 }
  if @history.size == @puzzle.record and not @had_help { return 3 }
  if @history.size <= @puzzle.record + 2 { 2 } else { 1 }
}

fn Model.click(edit self, tab: BrowserTab, camel: Int) {
  if @medal() > 0 { return }
  tab.click(css(handle(camel)))
  was_lined_up = @lined_up.has(camel)
  @lined_up.retain(other => other / 5 != camel / 5)
  if not was_lined_up { @lined_up.push(camel) }
  if @lined_up.size > 2 { _ = @lined_up.remove(0) }
}

fn Model.cross(edit self, tab: BrowserTab) {
  tab.press("c")
  [a, b] = @lined_up else return
  if not @can_trade(a, b) { return }
  @history.push(@swapped(a, b))
  @erased = none
  @lined_up = []
  @cabinet[Int(@puzzle)] = max(@cabinet[Int(@puzzle)], @medal())
}

fn Model.start_over(edit self) {
  self = Model { ..self, history: [], lined_up: [], had_help: false }
}

fn Model.go_to(edit self, puzzle: Puzzle) {
  @set_aside[Int(@puzzle)] = (@history, @had_help)
  (history, had_help) = @set_aside[Int(puzzle)]
  self = Model { ..self, puzzle, history, had_help, lined_up: [], erased: none }
}

// Takes a step on both the page and the model.
fn Model.play(edit self, tab: BrowserTab, step: Step) {
  camels = @camels()
  match step {
    :click(choice) => @click(tab, camels[Int(choice) % camels.size])
    :cross => @cross(tab)
    :trade(choice) => {
      pairs = camels.flat_map(a => camels.filter(b => @can_trade(a, b)).map(b => [a, b]))
      tab.press("escape")
      @lined_up = []
      for camel in pairs[Int(choice) % pairs.size] {
        @click(tab, camel)
        @expect_shown(tab)
      }

      @cross(tab)
    }
    :follow_guide => {
      tab.press("g")
      if @medal() > 0 or helpers.remark(tab).contains("shaking her head") { return }

      // There may be several best crossings, so the model takes the page's.
      @lined_up =
        camels.filter(camel => tab.attribute(css(handle(camel)), "aria-pressed") == "true")
      @had_help = true
      expect @lined_up is [a, b] and @can_trade(a, b)
      @cross(tab)
    }
    :undo => {
      tab.press("u")
      if @erased is some((history, had_help)) {
        self = Model { ..self, history, had_help, lined_up: [], erased: none }
      } else if @history.pop() is not none {
        @lined_up = []
      }
    }
    :start_over => {
      tab.click("Start over")
      if not @history.is_empty() { @erased = (@history, @had_help) }
      @start_over()
    }
    :reload => {
      tab.reload()
      @erased = none
      @lined_up = []
    }
    :open(puzzle) => {
      tab.click("Rounds")
      for won in Puzzle.all {
        expect tab.texts(css("{won.card} .won")).join("") == medal_names[@cabinet[Int(won)]]
      }

      expect tab.count(css(".friendly")) == if @lists_friendly { 1 } else { 0 }
      if puzzle == :own and not @lists_friendly { return tab.click("Close") }
      tab.click(css(puzzle.card))
      if @medal() > 0 { @start_over() }
      if puzzle != @puzzle { @go_to(puzzle) }
    }
    :link(puzzle, wasted) => {
      var address = "/?from={puzzle.start}&to={puzzle.orders}".replace(" ", "-")
      if wasted is some(extra) {
        address += "&run={"{puzzle.idle}-".repeat(extra)}{puzzle.best}"
        theirs = puzzle.record + extra
        @rivals[Int(puzzle)] = min(theirs, @rivals[Int(puzzle)] else theirs)
      }

      tab.visit(address)
      @go_to(puzzle)
      if puzzle == :own { @lists_friendly = true }
    }
    :set_and_cancel => {
      helpers.set_a_round(tab, "salt mole dune")
      for key in ["u", "1", "2", "c", "3"] { tab.press(key) }
      tab.click("Cancel")
    }
    :remove_friendly => {
      if @puzzle == :own or not @lists_friendly { return }
      for label in ["Rounds", "Remove GOLD SAND TENT to SOLD TANG DENT", "Remove", "Close"] {
        tab.click(label)
      }

      own = Int(Puzzle.own)
      (@lists_friendly, @cabinet[own], @rivals[own], @set_aside[own]) =
        (false, 0, none, ([], false))
    }
  }
}

fn Model.expect_shown(self, tab: BrowserTab) {
  expect slabs(tab) == @now()
  expect tab.texts(css("#crossings, #record")) == ["{@history.size}", "{@puzzle.record}"]
  expect (tab.texts(css(".medal text")).first() else "") == medal_names[@medal()]
  expect tab.is_disabled("Undo") == (@history.is_empty() and @erased is none)
  shortest = @rivals[Int(@puzzle)]
  expect tab.texts(css("#rival")).first() == shortest.map(crossings => "{crossings}")
  expect tab.is_visible("Watch their run") == (@medal() > 0 and shortest is not none)
  if @medal() > 0 { return }

  expect_marked(tab, "[aria-pressed=true]", @lined_up)
  marked = @camels().filter(other => {
    @lined_up is [camel] and @can_trade(camel, other) and @swapped(camel, other) != @now()
  })

  // What's drawn is also spoken.
  expect_marked(tab, " .pointer", marked)
  expect_marked(tab, `[aria-label$=", can trade"]`, marked)

  var previews = List<Text>()
  if @lined_up.sorted() is [a, b] {
    for leader in [a / 5 * 5, b / 5 * 5] {
      (was, next) = ("{@now()[leader..leader + 4]}", "{@swapped(a, b)[leader..leader + 4]}")
      previews.push("{was} → {next} {if listed.has(next) { "✓" } else { "✗ not" }} on the list")
    }
  }

  expect tab.texts(css(".preview")) == previews
  expect tab.is_disabled("Cross") != (@lined_up is [a, b] and @can_trade(a, b))
}

fn expect_marked(tab: BrowserTab, mark: Str, camels: [Int]) {
  expect tab.count(css(".handle{mark}")) == camels.size
  for camel in camels { expect tab.count(css("{handle(camel)}{mark}")) == 1 }
}

fn handle(camel: Int) -> Text { "#camel-{camel / 5}-{camel % 5}" }

fn compare(steps: [Step]) -> Model {
  tab = open_tab("/")
  var model = Model {}
  for step in steps {
    model.play(tab, step)
    model.expect_shown(tab)
  }

  model
}

test "the page agrees with a plain model of the game" (steps: Steps) with test_tabs {
  set_time_limit(120s)
  _ = compare(steps)
}

// Random steps seldom get as far as market.
test "the page agrees with the model through wins, and steps that follow them" with test_tabs {
  set_time_limit(120s)
  to_market: List<Step> = [:follow_guide, :reload, :follow_guide, :follow_guide]
  afterward = each(Step.cross, :follow_guide, :undo, :start_over, :reload, :open(:small))
  model = compare(to_market + [afterward, :open(:large)] + to_market + [afterward, :open(:small)])
  expect model.cabinet == [2, 2, 0]
}

test "the page agrees with the model whatever comes between Start over and Undo" with test_tabs {
  set_time_limit(120s)
  played = List.filled(each(1, 2), Step.follow_guide)
  between = each(
    Step.click(0),
    :trade(0),
    :follow_guide,
    :start_over,
    :reload,
    :open(:small),
    :open(:large),
    :link(:small, 1),
    :set_and_cancel,
  )
  _ = compare(played + [:start_over, between, :undo, :reload, :undo])
}

test "the page agrees with the model through a friendly's win, and the links that follow it"
    with test_tabs {
  set_time_limit(120s)
  to_market: List<Step> = [:link(:own, 2), :follow_guide, :follow_guide, :follow_guide]
  afterward = each(Step.link(:own, 1), :link(:small, none), :set_and_cancel, :start_over)
  model = compare(to_market + [afterward, :link(:large, 1), :open(:own), :open(:large)])
  expect model.cabinet == [0, 0, 2]
}

test "the page agrees with the model when a friendly is removed and linked again" with test_tabs {
  set_time_limit(120s)
  _ = compare([
    :link(:own, 0), :trade(0), :link(:small, 0), :remove_friendly, :open(:own), :link(:own, 2),
  ])
}
