// The alarm that a landing raises, and how much it makes an animal fear a run.
import ./grid { Cell }
import ./meadow { Run }

pub const alarm_range = 7
pub const memory_turns = 80

pub data Alarm { cell: Cell, turn: Size }

pub fn Alarm.is_remembered(self, now: Size) -> Bool { now - @turn < memory_turns }

// The closer a run passes to the alarm, the worse it is: 8 for a run through its cell, down to 0
// for one that stays out of its range.
fn Alarm.threat_to(self, run: Run) -> Int {
  claim 0 <= result <= 8
  claim every cell in run.cells { result >= 8 - cell.distance(@cell) }
  claim result == 0 or any cell in run.cells { result == 8 - cell.distance(@cell) }

  var threat = 0
  for cell in run.cells { threat = max(threat, alarm_range + 1 - cell.distance(@cell)) }
  threat
}

pub fn fear(run: Run, heard: [Alarm], now: Size) -> Int {
  claim result == heard.sum(alarm => if now < alarm.turn + 80 { alarm.threat_to(run) } else { 0 })
  claim result <= 8 * heard.size

  heard.filter(alarm => alarm.is_remembered(now)).sum(alarm => alarm.threat_to(run))
}

// Returns the runs that an animal that has heard these alarms fears least.
pub fn safest(runs: [Run], heard: [Alarm], now: Size) -> List<Run> {
  claim every run in result {
    runs.has(run) and every other in runs { fear(run, heard, now) <= fear(other, heard, now) }
  }

  // None is left out, so that a tie goes to the animal's dice.
  claim every run in runs {
    result.has(run) or any other in runs { fear(other, heard, now) < fear(run, heard, now) }
  }

  runs.filter(run => runs.all(other => fear(run, heard, now) <= fear(other, heard, now)))
}

test "fear is greater near an alarm, adds up, and is forgotten after 80 turns" {
  cells: List<Cell> = [Cell { x: 0, y: 1 }, Cell { x: 0, y: 0 }, Cell { x: 1, y: 0 }]
  run = Run { cells, leads_to: :seeds }
  alarms = List.filled_by(10, x => Alarm { cell: Cell { x, y: 0 }, turn: 10 })
  expect alarms.map(alarm => fear(run, [alarm], 10)) == [8, 8, 7, 6, 5, 4, 3, 2, 1, 0]
  expect fear(run, alarms[1..3], 89) == 15 and fear(run, alarms[1..3], 90) == 0
  expect fear(run, [], 10) == 0
}
