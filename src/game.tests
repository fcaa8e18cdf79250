import ./bot { middle_of }
import ./foresight { Hunter, catch_at, lookouts }
import ./grid { Cell }

test "she carries her catch home, and the night is won when the last kitten has eaten" {
  var game = Game.new(1)
  for meals in [[1, 0, 0], [1, 1, 0], [1, 1, 1]] {
    expect game.outcome() is :hunting
    game.walk_to(lookouts[0])
    game.catch_by_foresight()
    expect game.carried() == 1
    game.walk_to(den)
    expect game.carried() == 0 and Kitten.all.map(kitten => game.meals(kitten)) == meals
  }

  expect game.outcome() is :fed and game.pounces == 3 and game.misses == 0

  game.begin_night(:second)
  expect game.outcome() is :hunting and game.hunt.turn == 0 and game.meals(:eldest) == 0
  expect game.meadow == Game.new(1).meadow
}

test "mice that are still in her jaws at dawn feed nobody" {
  var game = Game.new(1)
  game.walk_to(lookouts[0])
  while game.carried() < 3 { game.catch_by_foresight() }
  while game.outcome() is :hunting { game.act(:wait) }
  expect game.outcome() is :hungry and game.hunt.turn == Night.first.turns
}

test "a pounce on the last turn still lands" {
  var game = Game.new(1)
  for _ in 1..Night.first.turns { game.act(:wait) }
  game.act(:pounce(Cell { x: 19, y: 7 }))
  expect game.outcome() is :hunting
  game.act(:wait)
  expect game.outcome() is :hungry and game.pounces == 1 and game.misses == 1
}

// Catches this many meals tonight, and takes them home. They're mice, three to a hunting ground,
// apart from two cane rats to start the fourth night.
fn Game.bring_home(edit self, meals: Int) {
  while @night is :fourth and @hunt.caught.rats < 2 {
    @walk_to(lookouts[@hunt.caught.rats])
    @catch_by_foresight(Haul { rats: 1 })
    @walk_to(den)
  }

  while @hunt.caught.meals() < meals {
    @walk_to(lookouts[@hunt.caught.mice / 3])
    @catch_by_foresight()
  }

  @walk_to(den)
}

// Returns a game at the dusk of this night.
fn game_on(night: Night, seed: Int) -> Game {
  var game = Game.new(seed)
  while game.night != night {
    game.bring_home(3 * game.night.appetite)
    game.begin_night(game.next_night() else panic("there's no such night"))
  }

  game
}

test "the nights last 240, 260, 280 and 300 turns, and each is windier" {
  var gust_turns = [0, 0, 0, 0]
  for seed in 0..30 {
    for i, night in Night.all {
      var game = game_on(night, seed)
      while game.outcome() is :hunting {
        game.act(:wait)
        if game.hunt.turn <= 240 { gust_turns[i] += game.hunt.wind.gusts.size }
      }

      expect game.hunt.turn == [240, 260, 280, 300][i] and game.is_over()
    }
  }

  // The chances are 4, 7, 10 and 13 in 100. The margins keep luck from passing for a windier night.
  expect gust_turns[0] > 0 and 4 * gust_turns[1] > 5 * gust_turns[0]
  expect 4 * gust_turns[2] > 5 * gust_turns[1] and 8 * gust_turns[3] > 9 * gust_turns[2]
}

test "the kittens need 3, 6, 9 and 15 meals, and only the fourth night's ends the game" {
  night = each(Night.all)
  var game = game_on(night, 1)
  needed = [3, 6, 9, 15][Int(night)]
  game.bring_home(needed - 1)
  expect game.outcome() is :hunting
  game.bring_home(needed)
  expect game.outcome() is :fed and game.is_over() == (night is :fourth)
}

test "with 14 meals home by the fourth dawn, she loses" {
  var game = game_on(:fourth, 1)
  game.bring_home(14)
  while game.outcome() is :hunting { game.act(:wait) }
  expect game.delivered.meals() == 14 and game.outcome() is :hungry and game.is_over()
}

// Walks into Fig Tree Flat, and listens until dawn. She leaps at a random cell in reach if that
// would catch something, and on every 50th turn. Returns her catch, and a checksum of each turn's
// gusts, rustles and catches.
fn replay(night: Night, seed: Int) -> (Int, u32) {
  var game = game_on(night, seed), rng = random.new(seed), checksum: u32 = 0
  game.play_all(List.filled(10, Action.step(:west)) + List.filled(5, Action.step(:north)))
  while game.outcome() is :hunting {
    target = Cell { x: rng.between(7, 10), y: rng.between(3, 5) }
    is_leaping = game.hunt.landing is none
      and (game.hunt.turn % 50 == 0 or catch_at(game.hunt, target).count() > 0)
    game.act(if is_leaping { :pounce(target) } else { :wait })

    hunt = game.hunt
    gusts = List.filled_by(19, y => hunt.wind.covers(Cell { x: 9, y }))
    line = "{gusts} {hunt.rustles().map(each => (each.cell.x, each.cell.y))} {game.carried()}"
    for byte in line.bytes { checksum = checksum *% 31 +% u32(byte) }
  }

  (game.carried(), checksum)
}

// These were recorded before there were cane rats.
test replay {
  :first, 0  => (3, 1427811040)
  :first, 1  => (2, 2710913462)
  :first, 2  => (3, 952943793)
  :second, 0 => (3, 3484637413)
  :second, 1 => (0, 1006656390)
  :second, 2 => (4, 1351394467)
}

test "she hears cane rats on the last two nights, and none on the first two" {
  night = each(Night.all)
  var game = game_on(night, each(0..3)), bounds = 0
  game.walk_to(middle_of(:fig_tree))
  for _ in 0..60 {
    game.act(:wait)
    bounds += game.hunt.rustles().count(rustle => rustle.sounds_like is :cane_rat)
  }

  expect (bounds > 0) == (Int(night) >= 2)
}

test "a cane rat is too heavy to leap with, until she has been to the den" {
  var game = game_on(:third, 1)
  game.walk_to(lookouts[0])
  game.catch_by_foresight(Haul { rats: 1 })
  expect game.carried() == 3 and game.is_carrying_rat()

  (turn, pounces) = (game.hunt.turn, game.pounces)
  expect game.act(:pounce(each(game.hunt.serval, Cell { x: 38, y: 18 }))) fails :too_heavy
  expect game.hunt.turn == turn and game.pounces == pounces

  game.act(:wait)
  game.walk_to(den)
  expect Kitten.all.map(kitten => game.meals(kitten)) == [1, 1, 1] and not game.is_carrying_rat()
  expect game.act(:pounce(den)) succeeds
}

test "five mice aren't too heavy to leap with" {
  var game = game_on(:third, 1)
  while game.carried() < 5 {
    game.walk_to(lookouts[game.carried() / 3])
    game.catch_by_foresight()
  }

  expect game.act(:pounce(game.hunt.serval)) succeeds
}
