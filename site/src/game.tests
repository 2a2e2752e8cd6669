// Plays the page beside a plain model of the game, which shares nothing with it but the word list.
import test_tabs { BrowserTab, css, open_tab }
import ./helpers { slabs }
import ./words

table Puzzle | card: Int | start: Str            | orders: Str           | record: Int {
  small      | 1         | "SALT MOLE ROPE"      | "MALT POLE ROSE"      | 2
  large      | 7         | "ROSE BEAD MOON HILL" | "NOSE BEAR HOOD MILL" | 3
}

// Two random camels can seldom cross, so `trade` chooses among the pairs that can.
type Step = click(u8) | cross | trade(u8) | follow_guide | undo | start_over | reload | open(Puzzle)
type Steps = List<Step> where it.size <= 12

const listed = Set.of(words.all())
const medal_names: List<Text> = ["", "Bronze", "Silver", "Gold"]

// A camel is a position in a text such as "SALT MOLE ROPE", and a medal is one in `medal_names`.
data Model {
  puzzle: Puzzle = :small,
  history: List<Text> = [],
  lined_up: List<Int> = [],
  had_help: Bool = false,
  cabinet: List<Int> = [0, 0],

  // The other puzzle's `history` and `had_help`.
  set_aside: (List<Text>, Bool) = ([], false),

  // The same of the run that Start over erased, while Undo can bring it back.
  erased: (List<Text>, Bool)? = none,
}

fn Model.now(self) -> Text { @history.last() else @puzzle.start }

fn Model.camels(self) -> List<Int> {
  List.filled_by(@now().size, i => Int(i)).filter(i => i % 5 != 4)
}

fn Model.swapped(self, a: Int, b: Int) -> Text {
  var letters = @now().into_bytes()
  letters.swap(a, b)
  letters.utf8_lossy()
}

fn Model.can_trade(self, a: Int, b: Int) -> Bool {
  a / 5 != b / 5 and @swapped(a, b).split(' ').list().all(word => listed.has(word))
}

fn Model.medal(self) -> Int {
  if @now() != @puzzle.orders { return 0 }
  if @history.size == @puzzle.record and not @had_help { return 3 }
  if @history.size <= @puzzle.record + 2 { 2 } else { 1 }
}

fn Model.click(edit self, tab: BrowserTab, camel: Int) {
  if @medal() > 0 { return }
  tab.click(css(handle(camel)))
  was_lined_up = @lined_up.has(camel)
  @lined_up.retain(other => other / 5 != camel / 5)
  if not was_lined_up { @lined_up.push(camel) }
  if @lined_up.size > 2 { _ = @lined_up.remove(0) }
}

fn Model.cross(edit self, tab: BrowserTab) {
  tab.press("c")
  [a, b] = @lined_up else return
  if not @can_trade(a, b) { return }
  @history.push(@swapped(a, b))
  @erased = none
  @lined_up = []
  @cabinet[Int(@puzzle)] = max(@cabinet[Int(@puzzle)], @medal())
}

fn Model.start_over(edit self) {
  self = Model { ..self, history: [], lined_up: [], had_help: false }
}

// Takes a step on both the page and the model.
fn Model.play(edit self, tab: BrowserTab, step: Step) {
  camels = @camels()
  match step {
    :click(choice) => @click(tab, camels[Int(choice) % camels.size])
    :cross => @cross(tab)
    :trade(choice) => {
      pairs = camels.flat_map(a => camels.filter(b => @can_trade(a, b)).map(b => [a, b]))
      tab.press("escape")
      @lined_up = []
      for camel in pairs[Int(choice) % pairs.size] {
        @click(tab, camel)
        @expect_shown(tab)
      }

      @cross(tab)
    }
    :follow_guide => {
      tab.press("g")
      if @medal() > 0 or helpers.remark(tab).contains("shaking her head") { return }

      // There may be several best crossings, so the model takes the page's.
      @lined_up =
        camels.filter(camel => tab.attribute(css(handle(camel)), "aria-pressed") == "true")
      @had_help = true
      expect @lined_up is [a, b] and @can_trade(a, b)
      @cross(tab)
    }
    :undo => {
      tab.press("u")
      if @erased is some((history, had_help)) {
        self = Model { ..self, history, had_help, lined_up: [], erased: none }
      } else if @history.pop() is not none {
        @lined_up = []
      }
    }
    :start_over => {
      tab.click("Start over")
      if not @history.is_empty() { @erased = (@history, @had_help) }
      @start_over()
    }
    :reload => {
      tab.reload()
      @erased = none
      @lined_up = []
    }
    :open(puzzle) => {
      tab.click("Rounds")
      for won in Puzzle.all {
        expect tab.texts(css("#round-{won.card} .won")).join("") == medal_names[@cabinet[Int(won)]]
      }

      tab.click(css("#round-{puzzle.card}"))
      if @medal() > 0 { @start_over() }
      if puzzle == @puzzle { return }
      (history, had_help) = @set_aside
      self = Model {
        puzzle,
        history,
        had_help,
        cabinet: @cabinet,
        set_aside: (@history, @had_help),
      }
    }
  }
}

fn Model.expect_shown(self, tab: BrowserTab) {
  expect slabs(tab) == @now()
  expect tab.texts(css("#crossings, #record")) == ["{@history.size}", "{@puzzle.record}"]
  expect (tab.texts(css(".medal text")).first() else "") == medal_names[@medal()]
  expect tab.is_disabled("Undo") == (@history.is_empty() and @erased is none)
  if @medal() > 0 { return }

  expect_marked(tab, "[aria-pressed=true]", @lined_up)
  expect_marked(tab, " .pointer", @camels().filter(other => {
    @lined_up is [camel] and @can_trade(camel, other) and @swapped(camel, other) != @now()
  }))

  var previews = List<Text>()
  if @lined_up.sorted() is [a, b] {
    for leader in [a / 5 * 5, b / 5 * 5] {
      (was, next) = ("{@now()[leader..leader + 4]}", "{@swapped(a, b)[leader..leader + 4]}")
      previews.push("{was} → {next} {if listed.has(next) { "✓" } else { "✗ not" }} on the list")
    }
  }

  expect tab.texts(css(".preview")) == previews
  expect tab.is_disabled("Cross") != (@lined_up is [a, b] and @can_trade(a, b))
}

fn expect_marked(tab: BrowserTab, mark: Str, camels: [Int]) {
  expect tab.count(css(".handle{mark}")) == camels.size
  for camel in camels { expect tab.count(css("{handle(camel)}{mark}")) == 1 }
}

fn handle(camel: Int) -> Text { "#camel-{camel / 5}-{camel % 5}" }

fn compare(steps: [Step]) -> Model {
  tab = open_tab("/")
  var model = Model {}
  for step in steps {
    model.play(tab, step)
    model.expect_shown(tab)
  }

  model
}

test "the page agrees with a plain model of the game" (steps: Steps) with test_tabs {
  set_time_limit(120s)
  _ = compare(steps)
}

// Random steps seldom get as far as market.
test "the page agrees with the model through wins, and steps that follow them" with test_tabs {
  set_time_limit(120s)
  to_market: List<Step> = [:follow_guide, :reload, :follow_guide, :follow_guide]
  afterward = each(Step.cross, :follow_guide, :undo, :start_over, :reload, :open(:small))
  model = compare(to_market + [afterward, :open(:large)] + to_market + [afterward, :open(:small)])
  expect model.cabinet == [2, 2]
}

test "the page agrees with the model whatever comes between Start over and Undo" with test_tabs {
  set_time_limit(120s)
  played = List.filled(each(1, 2), Step.follow_guide)
  between = each(
    Step.click(0),
    :trade(0),
    :follow_guide,
    :start_over,
    :reload,
    :open(:small),
    :open(:large),
  )
  _ = compare(played + [:start_over, between, :undo, :reload, :undo])
}
