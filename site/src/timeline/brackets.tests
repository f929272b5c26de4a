import ../rules/logs { script, commands_of }
import ./axis { Axis }
import ./viewport { Viewport }

// The first command lies at 0 to 20 seconds, and each of the other ten takes ten. A second is a
// pixel.
fn placed(runs: [List<Size>], from_second: Int = 0, seconds: Int = 120) -> List<Bracket> {
  all = commands_of(script("A, B, C, D, E, F, G, H, I, J", seconds_apart: 10))
  axis = Axis(all.list, true)
  viewport = Viewport(from_second * 1000, seconds * 1000, axis.length)
  place(
    Frame { axis, viewport, width: F64(seconds) },
    runs.map(attempts => Struggle { attempts }),
    all,
  )
}

test "struggles that overlap take two lanes, a third is left out, and a lane is used again" {
  expect placed([[1, 4, 5], [2, 6, 9], [3, 7, 10], [8, 9, 10]]) == [
    Bracket { struggle: 0, x: 20.0, y: 55.0, width: 49.0 },
    Bracket { struggle: 1, x: 30.0, y: 40.0, width: 79.0 },
    Bracket { struggle: 3, x: 90.0, y: 55.0, width: 29.0 },
  ]
}

test "a struggle has a bracket if any of it is on screen" {
  // Commands 4 to 6 show.
  shown = placed([[0, 1, 3], [1, 2, 4], [6, 8, 9], [7, 8, 10]], from_second: 50, seconds: 30)
  expect shown.map(bracket => bracket.struggle) == [1, 2]
}

test "a click picks the bracket in its lane, from up to four pixels off" {
  shown = placed([[1, 4, 5], [2, 6, 9]])
  expect [15.0, 16.0, 50.0, 73.0, 74.0].map(x => at(shown, x, 60.0)) == [none, 0, 0, 0, none]
  expect [39.0, 45.0, 69.0].map(y => at(shown, 50.0, y)) == [none, 1, none]
}
