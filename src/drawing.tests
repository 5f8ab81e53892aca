import ./slices { tube }

test "a tall bottle is scaled by its height, and a wide one by its diameter" {
  expect cutaway(tube(wall: 20, base: 20, diameter: 80, height: 480))
    == "██    ██\n".repeat(23) + "████████\n"
  expect cutaway(tube(wall: 10, base: 10, diameter: 480, height: 30))
    == "▄{" ".repeat(46)}▄\n█{"▄".repeat(46)}█\n"
}

test "glass that's thinner than a pixel still shows" {
  expect cutaway(tube(wall: 1, base: 1, diameter: 40, height: 480))
    == "█  █\n".repeat(23) + "█▄▄█\n"
  expect cutaway(tube(wall: 1, base: 1, diameter: 1, height: 480)) == "██\n".repeat(24)
}
