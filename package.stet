stet 55 sha384:26ddffcae810c9e652173bd82c143449b901fbec22662ef3d37be99e9c436ea6b13803723d2f2c6d0cbd96cded67af8a

// All that this program may access. If its code needs more, stet check says what to add.
limits src/main.stet
  may run nothing

  // The screen can't dig the same meadow again, and plays a turn only through App. Nothing here
  // stops it from playing a copy of App ahead, so src/witness.tests checks what it shows.
  only src/game may use src/meadow.Meadow.new
  only src/game may use src/hunt.Hunt.act
  only src/app may use src/game.Game.act
