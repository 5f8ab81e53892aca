import ./outline { Outline, Section }
import ./units { Length }

fn tube(wall: Length, diameter: Length, height: Length) -> Text {
  sections: List<Section> = [Section { curve: :straight, height, diameter }]
  cutaway(Slices(Outline { wall, base: wall, foot: diameter, sections }))
}

test "a tall bottle is scaled by its height, and a wide one by its diameter" {
  expect tube(20, 80, 480) == "██    ██\n".repeat(23) + "████████\n"
  expect tube(10, 480, 30) == "▄{" ".repeat(46)}▄\n█{"▄".repeat(46)}█\n"
}

test "glass that's thinner than a pixel still shows" {
  expect tube(1, 40, 480) == "█  █\n".repeat(23) + "█▄▄█\n"
  expect tube(1, 1, 480) == "██\n".repeat(24)
}
