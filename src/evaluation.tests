import ./design { Extent, OpenSection }
import ./limits { Limits }
import ./pattern { Range }

// A tube for 10 ml and 1 ml of headspace, whose diameter is adjustable. Its glass is 1 mm thick.
fn tube(height: Extent) -> Design {
  range = Range { least: 500, most: 5000 }
  Design {
    volume: 10,
    limits: Limits { capacity: 11, tilt: 20 },
    adjustable: [Dimension { name: "width", start: 2200, range }],
    fitted: if height is :fitted { Dimension { name: "height", start: 1000, range } } else { none },
    wall: :fixed(100),
    base: :fixed(100),
    foot: :adjusted(0),
    sections: [OpenSection { curve: :straight, height, diameter: :adjusted(0) }],
  }
}

test "volumes are rounded down, and only a bottle that holds enough is tilted" {
  short = measure(tube(:fixed(3601)), [2200])  // pi * 10 * 10 * 35.01 is 10998.7.
  expect short == Measurement { glass: 2689.86, capacity: 10.998, tilt: none }
  expect measure(tube(:fixed(3602)), [2200]).tilt is not none
}

type Width = Int where 2000 <= it <= 5000

test "a fitted dimension is the least that holds enough" (width: Width) {
  bottle = measure(tube(:fitted), [width])
  height = bottle.fitted else panic("it's fitted")
  expect bottle.capacity >= 11 and measure(tube(:fixed(height - 1)), [width]).capacity < 11
  expect bottle == Measurement { ..measure(tube(:fixed(height)), [width]), fitted: height }
}

test "a fitted dimension stays in its range" {
  narrow = measure(tube(:fitted), [500])
  expect narrow.fitted == 5000 and narrow.capacity == 0.346

  wide = measure(tube(:fitted), [9000])
  expect wide.fitted == 500 and wide.capacity == 24.328
}
