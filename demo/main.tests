import random
import system { FakeLog, FakeStdout }
import /tests/audit { audited }

test "the lamp reaches 500 lux of white, and runs out of red before 950" {
  var stdout = FakeStdout.new()
  code = with Console = edit stdout, Log = FakeLog.new() { main() }
  printed = stdout.out.utf8_lossy()
  expect code == 0 and printed.count("Calibrated:") == 1
  expect printed.ends_with(
    "these targets conflict: x, y, lux; red is at its high limit, and needs more room\n"
  )
}

// From 0, 0, 0, one run in ten used to end stuck after a worse move of one increment.
test "the lamp reaches a drawn color from the middle and from every corner" {
  var rng = random.new(each(0..100))
  wanted = measure(List.filled_by(3, _ => Value(rng.between(51, 255))))
  targets = [
    Target("x", wanted[0], 0.002),
    Target("y", wanted[1], 0.002),
    Target("lux", wanted[2], wanted[2] / 100.0),
  ]

  corners = List.filled_by(8, n => [n % 2, n / 2 % 2, n / 4].map(bit => 255 * bit))
  for starts in corners + [List.filled(3, 127)] {
    knobs = List.filled_by(3, k => Knob("knob {k}", 0, 255, 1, Value(starts[k])))
    run = audited(knobs, targets, s => measure(s.map(x => Value(x.to_int_clamped(0, 255)))))
    expect run.outcome is :calibrated(_)
      and run.trial_count <= if starts[0] == 127 { 15 } else { 30 }
  }
}
