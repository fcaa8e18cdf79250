// Keys that many tests type, named by where they lead.
import ./grid { Cell }
import ./player { Player }

// Walks from the den to places where she can hear prey.
pub const into_fig_tree = "hhhhhhhhkkkk"
pub const to_middle_of_fig_tree = "hhhhhhhhhhkkkkk"
pub const to_middle_of_dry_creek = "lllllllllljjjjj"
pub const to_corner_of_reed_bed = "hhhjj"

// On meadow 1208, this catches enough for the first night, two of them at once.
pub const first_catches_on_1208 = "pjjljlp pjp "

// This goes on to feed the kittens on two nights, and ends at the den as the third begins.
pub const to_third_night_on_1208 =
  first_catches_on_1208 + "kkkhkhphhhpp pjhp kpkkhp kkkphp pjjp hhhpkhkhkhp ljljljljljljljlp"

test "each walk leads where its name says" {
  (walk, goal, place) = each(
    (into_fig_tree, Cell { x: 11, y: 5 }, "Fig Tree Flat"),
    (to_middle_of_fig_tree, Cell { x: 9, y: 4 }, "Fig Tree Flat"),
    (to_middle_of_dry_creek, Cell { x: 29, y: 14 }, "Dry Creek"),
    (to_corner_of_reed_bed, Cell { x: 16, y: 11 }, "Reed Bed"),
  )

  var player = Player.new(1)
  player.press(walk)
  expect player.app.game.hunt.serval == goal and player.screen.contains(place)
}

test "the keys for meadow 1208 lead to the third dusk" {
  var player = Player.new(1208)
  player.press(to_third_night_on_1208)
  expect player.screen.contains("Night 3 of 4  The den") and player.screen.contains("Dawn in 280 ")
}
