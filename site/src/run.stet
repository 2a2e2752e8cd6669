// A run is one attempt at a round. Every crossing that the page makes goes through here.
import ./field { Crossing, Field }
import ./medals { Medal }
import ./round { Round }
import ./solver

pub type Run {
  pub readonly round: Round,
  pub readonly plan: List<Crossing>,

  // The field at the start, and then after each crossing of the plan.
  pub readonly fields: List<Field>,
}
  claim @fields.size == @plan.size + 1 and @fields[0] == @round.start
  claim every i, crossing in @plan {
    @fields[i].allows(crossing) and @fields[i + 1] == @fields[i].after(crossing)
  }
  // However long the run, every caravan is a word, and the letters are those that set out.
  claim every stage in @fields {
    stage.is_all_words() and is_permutation(stage.letters, @round.start.letters)
  }

pub fn Run.new(round: Round) -> Run {
  claim result.round == round and result.plan.is_empty()

  Run { round, plan: [], fields: [round.start] }
}

// A setter's walk, which has no orders yet. Its own starting words stand in for them.
pub fn walk_from(start: Field) -> Run {
  require start.is_all_words()
  claim result.round.start == start and result.plan.is_empty()

  Run(round.solve(start, start, 0) else panic("it takes no crossings to stay put"))
}

// Follows a plan for as long as its crossings are allowed.
pub fn following(round: Round, plan: [Crossing]) -> Run {
  claim result.round == round
  claim result.plan.size <= plan.size and result.plan == plan[..result.plan.size]
  claim if plan.get(result.plan.size) is some(refused) { not result.field().allows(refused) }

  var run = Run(round)
  for made, crossing in plan {
    invariant run.round == round and run.plan == plan[..made]

    if not run.cross(crossing) { break }
  }

  run
}

pub fn Run.field(self) -> read Field {
  claim @fields.last() == result

  @fields[@plan.size]
}

// Returns false if the crossing isn't allowed.
pub fn Run.cross(edit self, crossing: Crossing) -> Bool {
  spec before = old @field()
  claim result == (before.can_meet(crossing) and before.after(crossing).is_all_words())
  claim if result {
    @field() == before.after(crossing) and @plan == old @plan + [crossing]
  }

  claim if result { @round == old @round } else { identical(self, old self) }

  if not @field().can_meet(crossing) { return false }
  proof field.allowed_just_when_all_stay_words(@field(), crossing)
  if not @field().allows(crossing) { return false }
  next = @field().after(crossing)
  @fields.push(next)
  @plan.push(crossing)
  true
}

// Takes back the latest crossing and returns it, or none if there hasn't been one.
pub fn Run.undo(edit self) -> Crossing? {
  claim result == (old @plan).last()
  claim match result {
    some(crossing) => @plan + [crossing] == old @plan and @round == old @round
    none => identical(self, old self)
  }

  if @plan.is_empty() { return none }
  _ = @fields.pop()
  @plan.pop()
}

pub fn Run.is_won(self) -> Bool {
  // A run is won exactly when each caravan carries its own order.
  claim result == every caravan in 0..@field().caravan_count() {
    @field().word(caravan) == @round.orders.word(caravan)
  }

  // Nobody can ever beat the record.
  claim if result { @plan.size >= @round.record() }

  proof field.words_decide_the_field(@field(), @round.orders)
  proof leads_here(self, 0)
  @field() == @round.orders
}

pub fn Run.medal(self, was_guided: Bool) -> Medal? {
  claim (result is not none) == @is_won()
  claim (result == :gold) == (@is_won() and @plan.size == @round.record() and not was_guided)
  claim (result == :bronze) == (@is_won() and @plan.size > @round.record() + 2)

  // Gold never goes to a run that could have been shorter.
  claim if result == :gold {
    solver.needs_more_than(@round.start, @round.orders, @plan.size - 1)
  }

  if @is_won() { medals.earned(@plan.size, @round.record(), was_guided) } else { none }
}

// The search gets slow as it gets deep, so the guide only looks a little further than the record.
pub fn Run.guide_range(self) -> Size {
  claim result == @round.record() + 2

  @round.record() + 2
}

// A shortest way to finish from here, or none if that's beyond the guide's range.
pub fn Run.way_to_market(self) -> List<Crossing>? {
  claim match result {
    some(plan) => solver.wins(@field(), @round.orders, plan)
      and solver.needs_more_than(@field(), @round.orders, plan.size - 1)
    none => solver.needs_more_than(@field(), @round.orders, @guide_range())
  }

  solver.shortest_plan(@field(), @round.orders, @guide_range())
}

// A run that's saved as its crossings comes back whole.
pub proof fn resumes_as_saved(saved: Run) {
  claim following(saved.round, saved.plan) == saved

  resumed = following(saved.round, saved.plan)
  same_fields(resumed, saved, resumed.plan.size)
}

proof fn same_fields(one: Run, other: Run, made: Size) {
  require one.round == other.round and made <= min(one.plan.size, other.plan.size)
  require one.plan[..made] == other.plan[..made]
  claim every i in 0..=made { one.fields[i] == other.fields[i] }

  if made > 0 { same_fields(one, other, made - 1) }
}

// The record isn't only the solver's: a player who makes those crossings wins in that many.
pub proof fn record_can_be_played(round: Round) {
  spec played = following(round, round.record_plan)
  claim played.is_won() and played.plan.size == round.record()

  stays_on_course(played, round.record_plan, played.plan.size)
}

proof fn stays_on_course(run: Run, plan: [Crossing], made: Size) {
  require made <= min(run.plan.size, plan.size) and run.plan[..made] == plan[..made]
  require solver.wins(run.round.start, run.round.orders, plan)
  claim solver.wins(run.fields[made], run.round.orders, plan[made..])

  if made > 0 { stays_on_course(run, plan, made - 1) }
}

proof fn leads_here(run: Run, from: Size) {
  require from <= run.plan.size
  claim solver.wins(run.fields[from], run.field(), run.plan[from..])
  decreases run.plan.size - from

  if from < run.plan.size { leads_here(run, from + 1) }
}
