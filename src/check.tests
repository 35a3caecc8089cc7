import ./knob { Value }
import ./target { Target }

fn side_and_area(setting: [Value]) -> Measurement {
  side = F64(setting[0])
  Measurement { setting, readings: [side, side * side], error: 0.0 }
}

// Checks just the area, from a side of 10, and returns the check and the sides that it moved to.
fn check_of_area(area: F64) -> (Check, List<Value>) {
  knobs = [Knob("side", 0, 100, 1)]
  targets = [Target("side", 10.0, 0.1), Target("area", area, 100.0)]
  var check = Check(knobs, Focus(targets, [1], side_and_area([10])), Model.blank(2, 1))
  var moves = List<Value>()
  while check.propose(knobs) is some(attempt) {
    if attempt.step is :move { moves.push(attempt.setting[0]) }
    check.learn(knobs, side_and_area(attempt.setting), attempt.step)
  }

  (check, moves)
}

test "a check ignores the other targets, and stops when it has met its own" {
  (check, moves) = check_of_area(8100.0)
  expect check.focus.best.setting == [90] and check.focus.best.readings == [8100.0]
  expect moves.last() == 90
}

test "a check gives up at the end of the range" {
  (check, moves) = check_of_area(20_000.0)
  expect check.focus.best.setting == [100] and moves == [100]
}

test "a move that's worse for a check's targets halves its next move" {
  // The best is 17 after a nudge, so the first move is of 83.
  (_, moves) = check_of_area(3600.0)
  expect moves[0] == 100 and moves[1] <= 17 + 41
}
