import ./bot { Tactic }

// Returns those of meadows 0 to 19 that are won this way.
fn meadows_won(tactic: Tactic) -> List<Int> {
  List
    .filled_by(20, seed => seed)
    .filter(seed => bot.play_game(u32(seed), tactic).game.outcome() is :fed)
}

fn wins(tactic: Tactic) -> Int { meadows_won(tactic).size }

test "a player who learns the runs and hunts both animals usually wins" {
  expect wins(:along_marks) >= 11
}

test "a player who leaps only at mice seldom wins" { expect wins(:mice_only) <= 4 }

// A careful player may win on mice alone, so long as hunting both animals wins more often.
test "a player who leaps only at mice, and leaves each ground that it has emptied, wins 6" {
  expect wins(:counting_mice) == 6
}

test "a player who leaps at the sound, or straight ahead of it, loses" {
  expect wins(each(Tactic.at_the_rustle, Tactic.straight_ahead)) == 0
}

test "a player who only lies in wait at the seeds seldom wins" {
  expect wins(each(Tactic.ambush, Tactic.patient_ambush, Tactic.rat_ambush)) <= 4
}

// This is only a record, which shows whether an edit has changed how a bot plays. After a change to
// the rules, bring it up to date. The tests above say what has to stay true.
test meadows_won {
  :along_marks    => [0, 1, 6, 7, 8, 9, 11, 12, 13, 15, 16, 17, 18, 19]
  :mice_only      => []
  :counting_mice  => [1, 6, 8, 13, 16, 18]
  :ambush         => []
  :patient_ambush => []
  :rat_ambush     => [5]
}

// An ambusher that never leaped would seldom win either.
test "the ambushers mark nothing, miss only on the seeds, and do catch mice" {
  tactic = each(Tactic.ambush, Tactic.patient_ambush)
  var fed_nights = 0, misses = 0
  for seed in 0..10 {
    var app = App.new(u32(seed))
    bot.play_night(edit app, tactic)
    expect app.memory.marks.is_empty()
    expect app.game.hunt.misses.all(miss => app.game.sites(:seeds).has(miss.cell))
    misses += app.game.misses
    if app.game.outcome() is :fed { fed_nights += 1 }
  }

  expect fed_nights > 0 and misses > 0
}

test "a refused move doesn't age the rustles that she remembers" {
  var app = App.new(1)
  app.wait()
  (turn, memory) = (app.game.hunt.turn, app.memory)
  app.leap(Cell { x: 0, y: 0 })
  expect app.game.hunt.turn == turn and app.memory == memory
}

test "marks are kept for the next night, and rustles aren't" {
  var app = App.new(1)
  bot.play_night(edit app, :along_marks)
  marks = app.memory.marks
  app.carry_on()
  expect app.game.night is :second and app.memory.marks == marks and app.memory.rustles.is_empty()
}

test "after the game is over, the next meadow starts from nothing" {
  var app = bot.play_game(u32.max_value(), :along_marks)
  app.carry_on()
  expect app.seed == 0 and app.game.night is :first and app.memory.marks.is_empty()
}

// A player who never caught a cane rat wouldn't show what they do to the balance.
test "the bots that leap at cane rats do catch them" {
  tactic = each(Tactic.along_marks, Tactic.rat_ambush)
  var rats = 0
  for seed in 0..3 {
    var app = bot.at_dusk(u32(seed), :third)
    bot.play_night(edit app, tactic)
    rats += app.game.hunt.caught.rats
  }

  expect rats >= 3
}
