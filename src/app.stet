// The state of the interface, and what the player can do to it. It knows nothing of the terminal.
import ./game { Game }
import ./grid { Direction }
import ./hunt { Action }
import ./memory { Memory }

pub type App {
  pub readonly seed: u32,
  pub readonly game: Game,
  pub readonly memory: Memory,
  // A line about what has just happened.
  pub readonly notice: Text,
}

pub fn App.new(seed: u32) -> App {
  notice = "Dusk. Walk toward some seed heads, then keep still and listen."
  App { seed, game: Game.new(seed), memory: Memory.new(), notice }
}

pub fn App.move(edit self, direction: Direction) { @play(:step(direction)) }

pub fn App.wait(edit self) { @play(:wait) }

fn App.play(edit self, action: Action) {
  @game.act(action) catch refusal {
    @notice = refusal.message
    return
  }

  @memory.observe(@game.hunt, @game.meadow)
  @notice.clear()
}
