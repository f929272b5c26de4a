const middle = Viewport(400_000, 200_000, 1_000_000)

test "zooming keeps the point under the pointer still, even at the limit" {
  expect middle.zoomed(2.0, 0.25) == Viewport(425_000, 100_000, 1_000_000)
  expect middle.zoomed(1000.0, 0.25) == Viewport(445_000, 20_000, 1_000_000)
  expect middle.zoomed(0.0, 0.25).is_whole()
}

test "panning stops at the ends" {
  expect [-9.0, 0.5, 9.0].map(fraction => middle.panned(fraction).start) == [0, 500_000, 800_000]
}

test "halfway to a fourfold zoom is a twofold zoom" {
  expect (middle.toward(middle.zoomed(4.0, 0.5), 0.5).span - 100_000).abs() <= 1
}

test "no gesture loses the log" (scale: F64, anchor: F64, shift: F64) {
  moved = middle.zoomed(scale, anchor).panned(shift)
  expect 0 <= moved.start < moved.end() <= 1_000_000
}
