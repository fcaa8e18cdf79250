// One mouse or cane rat. Its turn depends only on the runs and on its own state, so it can't know
// anything that it hasn't heard.
import random { Rng }
import ./alarm { Alarm, alarm_range, fear, safest }
import ./grid { Cell }
import ./meadow { Run }

// `stride` is how many cells a move takes it along its run.
pub table Species | stride: Int | rustle_percent: Int {
  mouse           | 1           | 60
  cane_rat        | 2           | 100
}

const footstep_range = 5
const freeze_turns = 4
const min_rest_turns = 2
const max_rest_turns = 6

// A mouse stays down its burrow if it fears every way out this much. One miss is never enough.
const hiding_fear = 9

pub type Animal {
  pub readonly species: Species,
  pub readonly run: Run,
  // How far along its run it is.
  step: Size,
  pub readonly is_underground: Bool,
  // Whether the grass gave it away this turn.
  pub readonly is_rustling: Bool = false,
  pub readonly frozen_turns: Size = 0,
  pub readonly heard: List<Alarm> = [],
  // How much longer it stays down the burrow at the end of its run.
  rest_turns: Size,
  // Each animal has its own dice, so that nothing else in the meadow can sway its choices.
  dice: Rng,
} where step < run.cells.size
  claim @frozen_turns <= 4
  // A cane rat never bounds past the end of a run.
  claim if @species is :cane_rat { @step % 2 == 0 }
  // It can be out of her reach only down a burrow.
  claim if @is_underground { @run.leads_to is :burrow and @step == @run.cells.size - 1 }
  // Above ground, it has a rest to come just when it's heading for a burrow.
  claim if not @is_underground { (@rest_turns > 0) == (@run.leads_to is :burrow) }

// Makes an animal that's resting in the burrow where `run` ends.
pub fn Animal.new(species: Species, run: Run, take dice: Rng) -> Animal {
  require run.leads_to is :burrow
  claim result.species == species and result.run == run and result.is_underground
  claim result.heard.is_empty() and not result.is_rustling

  rest_turns = dice.between(0, max_rest_turns)
  Animal { species, run, step: run.cells.size - 1, is_underground: true, rest_turns, dice }
}

pub fn Animal.cell(self) -> Cell { @run.cells[@step] }

// An animal that's down its burrow isn't in any cell.
pub fn Animal.is_in(self, cell: Cell) -> Bool { not @is_underground and @cell() == cell }

pub fn Animal.after_turn(self, runs: [Run], now: Size) -> Animal {
  // It stays on the runs, and makes one whole move or none.
  spec stride = cells_per_move(@species)
  claim result.species == @species
  claim result.run == @run or runs.has(result.run)
  claim result.cell() == @cell() or @cell().steps_to(result.cell()) == stride

  // It rustles only where it has just moved to, and it doesn't move while it's frozen.
  claim if result.is_rustling { result.is_in(result.cell()) and result.cell() != @cell() }
  claim if @frozen_turns > 0 { result.cell() == @cell() and not result.is_rustling }

  // A cane rat's every bound rustles.
  claim if @species is :cane_rat { result.is_rustling == (result.cell() != @cell()) }

  // A freeze wears off a turn at a time, and only delays it.
  claim result.frozen_turns == max(@frozen_turns - 1, 0)
  claim if @frozen_turns > 0 {
    identical(result, Animal { ..self, is_rustling: false, frozen_turns: result.frozen_turns })
  }

  // Nothing else stops it partway along a run, or turns it back.
  claim if @frozen_turns == 0 and @step < @run.cells.size - 1 {
    result.run == @run and result.step == @step + stride
  }

  // She can't find it sitting in the open. Unless it's frozen, it moves or goes down its burrow.
  claim if @frozen_turns == 0 and not @is_underground {
    if @run.leads_to is :burrow and @step == @run.cells.size - 1 {
      result.is_underground and result.cell() == @cell()
    } else {
      not result.is_underground and @cell().steps_to(result.cell()) == stride
    }
  }

  // When it takes a new run, no other from there is safer, going by the alarms that it has heard.
  claim result.heard == @heard
  claim result.run == @run or every other in runs {
    if other.start() == @cell() { fear(result.run, @heard, now) <= fear(other, @heard, now) }
  }

  // A rest wears off a turn at a time, and it stays where it is until then.
  spec is_at_end = @frozen_turns == 0 and @step == @run.cells.size - 1
  claim if is_at_end and @rest_turns > 0 {
    result.run == @run and result.step == @step and result.rest_turns == @rest_turns - 1
  }

  // Once it has rested it sets out, unless it's down its burrow and afraid. A mouse has to fear
  // every way out, and a cane rat only has to remember an alarm.
  spec is_ready = is_at_end and @rest_turns == 0
  claim if is_ready {
    (result.cell() == @cell())
      == (@is_underground and match @species {
        :mouse => every way in runs {
          if way.start() == @cell() { fear(way, @heard, now) >= 9 }
        }
        :cane_rat => any alarm in @heard { now < alarm.turn + 80 }
      })
  }

  // So a single miss can't empty a hunting ground of mice.
  claim if is_ready and @species is :mouse and @heard.size <= 1 { result.cell() != @cell() }

  // It leaves by the start of a run, so it can't back up along one that it fears.
  claim if is_ready and result.cell() != @cell() {
    result.run.start() == @cell() and result.step == stride
  }

  var next = Animal { ..self, is_rustling: false }
  if @frozen_turns > 0 {
    next.frozen_turns -= 1
  } else if @step < @run.cells.size - 1 {
    next.scurry()
  } else if @rest_turns > 0 {
    next.rest_turns -= 1
    next.is_underground = @run.leads_to is :burrow
  } else {
    next.set_out(runs, now)
  }

  next
}

pub spec fn cells_per_move(species: Species) -> Int {
  if species is :cane_rat { 2 } else { 1 }
}

fn Animal.scurry(edit self) {
  @step += @species.stride
  @is_rustling = @dice.below(100) < @species.rustle_percent
}

fn Animal.would_hide_from(self, safest_run: Run, now: Size) -> Bool {
  match @species {
    :mouse => fear(safest_run, @heard, now) >= hiding_fear
    :cane_rat => @heard.any(alarm => alarm.is_remembered(now))
  }
}

fn Animal.set_out(edit self, runs: [Run], now: Size) {
  here = @cell()
  best = safest(runs.filter(each => each.start() == here), @heard, now)
  run = @dice.choice(best) else panic("a run has a way back")
  if @is_underground and @would_hide_from(run, now) { return }

  @is_underground = false
  @step = 0
  @run = run
  @rest_turns = match run.leads_to {
    :seeds => 0  // It snatches its seed on the run, or she could just lie in wait there.
    :burrow => @dice.between(min_rest_turns, max_rest_turns)
  }

  @scurry()
}

pub fn Animal.after_footstep(self, paw: Cell) -> Animal {
  // A footstep tells it nothing, and doesn't roll its dice.
  claim identical(result, Animal { ..self, frozen_turns: result.frozen_turns })
  claim result.frozen_turns == if feels_footstep(self, paw) { 4 } else { @frozen_turns }

  if @is_underground or @cell().distance(paw) > footstep_range { return self }
  Animal { ..self, frozen_turns: freeze_turns }
}

// The claims spell out the numbers in NOTES.md, so that a slip in a constant can't change both.
pub spec fn feels_footstep(animal: Animal, paw: Cell) -> Bool {
  not animal.is_underground and animal.cell().distance(paw) <= 5
}

// A frozen animal is listening, so it hears her spring and runs on. Otherwise a step would pin down
// any animal that had just rustled.
pub fn Animal.after_spring(self) -> Animal {
  claim result.frozen_turns == 0
  claim identical(self, Animal { ..result, frozen_turns: @frozen_turns })

  Animal { ..self, frozen_turns: 0 }
}

// The thump of a miss carries underground too.
pub fn Animal.after_alarm(self, alarm: Alarm) -> Animal {
  claim identical(result, Animal { ..self, heard: result.heard })
  claim result.heard == if @cell().distance(alarm.cell) <= 7 { @heard + [alarm] } else { @heard }

  if @cell().distance(alarm.cell) > alarm_range { return self }
  Animal { ..self, heard: @heard + [alarm] }
}

// A catch is quieter than a miss, and only a cane rat is wary enough to take it as an alarm.
pub fn Animal.after_catch(self, landing: Alarm) -> Animal {
  claim identical(result, Animal { ..self, heard: result.heard })
  claim result.heard
    == if @species is :cane_rat and @cell().distance(landing.cell) <= 7 {
      @heard + [landing]
    } else {
      @heard
    }

  if @species is :cane_rat { @after_alarm(landing) } else { self }
}
