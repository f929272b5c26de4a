import ../rules/logs { Move, commands_of, create, lasting, timed }

// In seconds.
fn places(axis: Axis) -> List<(Int, Int, Int)> {
  axis.slots.items.map(slot => (slot.gap / 1000, slot.start / 1000, slot.end / 1000))
}

test "the time between commands is left empty before the mark, and is never folded" {
  axis = Axis(commands_of([create(0, "A"), lasting(create(240, "B"), 10)]).list, each(true, false))
  expect places(axis) == [(0, 0, 20), (20, 250, 260)]
  expect [20_000, 135_000, 250_000, 255_000].map(place => axis.time_at(place))
    == [0, 115_000, 230_000, 235_000]
  expect axis.past_fold(135_000) == 135_000 and axis.command_at(135_000) == CommandNumber(1)
}

test "after an idle gap, a mark is as wide as its duration, if that was charged" {
  all = commands_of([
    create(0, "A"), lasting(create(3600, "B"), 40), lasting(create(7200, "C"), 0),
    lasting(create(10_800, "D"), 3000),
  ])
  axis = Axis(all.list, true)
  expect places(axis) == [(0, 0, 20), (20, 50, 90), (90, 120, 123), (123, 153, 173)]
  expect axis.past_fold(21_000) == 50_000 and axis.place_of(3_570_000) == 60_000
}

test "the clock never runs backward, and each mark begins when its tool was picked up" (
  moves: List<Move>,
  is_folded: Bool,
) {
  all = commands_of(timed(moves))
  axis = Axis(all.list, is_folded)
  times = axis.slots.items
    .flat_map(slot => [slot.gap, (slot.gap + slot.start) / 2, slot.start, slot.end - 1])
    .map(place => axis.time_at(place))
  expect times.is_sorted()
  for i, command in all.list {
    expect axis.time_at(axis.slots.items[i].start) == command.at - command.work
    expect axis.time_at(axis.slots.items[i].end) == command.at
    if command.work > 0 { expect axis.place_of(command.at) == axis.slots.items[i].end }
    if command.between > 0 {
      expect axis.place_of(command.at - command.work) == axis.slots.items[i].start
    }
  }
}
