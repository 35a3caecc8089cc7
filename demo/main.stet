// Calibrates a simulated lamp to daylight white, and then asks for more light than it has. The
// color matters most, so the compromise keeps that and gives as much light as there is.

import calibrator { Calibrator, Knob, Target, Value }

// Stands in for a real lamp and color meter. Returns the CIE x and y of the light, and its lux.
fn measure(setting: [Value]) -> List<F64> {
  [red, green, blue] =
    setting.map(value => (F64(value) / 255.0).pow(2.2)) else panic("the lamp has three knobs")

  x = 520.0 * red + 170.0 * green + 200.0 * blue + 1.0
  y = 230.0 * red + 680.0 * green + 80.0 * blue + 1.0
  z = 90.0 * green + 1150.0 * blue + 1.0
  [x / (x + y + z), y / (x + y + z), y]
}

fn calibrate_to(lux: F64) {
  Console.print("Daylight white at {lux} lux")
  knobs = ["red", "green", "blue"].map(name => Knob(name, low: 0, high: 255, increment: 1))
  targets = [
    Target("x", 0.3127, tolerance: 0.002),
    Target("y", 0.3290, tolerance: 0.002),
    Target("lux", lux, tolerance: 5.0, rank: 2),
  ]

  var calibration = Calibrator(knobs, targets)
  loop {
    match calibration.status {
      :waiting(trial) => {
        readings = measure(trial.setting)
        purpose = match trial.purpose {
          :start => "start"
          :nudge(k) => "nudge {knobs[k].name}"
          :move => "move"
          :seek(_) => "seek"
          :check(_) => "check"
        }

        Console.print("  {purpose.pad_end(12)}{describe(trial.setting, readings)}")
        calibration.record(readings)
      }
      :finished(:calibrated(found)) => {
        Console.print("Calibrated:   {describe(found.setting, found.readings)}")
        return
      }
      :finished(:stuck(report)) => {
        Console.print("Closest:      {describe(report.best.setting, report.best.readings)}")
        compromise = report.compromise
        Console.print("Compromise:   {describe(compromise.setting, compromise.readings)}")
        Console.print("Stuck: {report}")
        return
      }
    }
  }
}

fn describe(setting: [Value], readings: [F64]) -> Text {
  values = setting.map(value => value.text().without_trailing_zeros().pad_start(3)).join(" ")
  color = "x {readings[0].to_fixed(4)}  y {readings[1].to_fixed(4)}"
  "{values}  {color}  {readings[2].to_fixed(0)} lux"
}

fn main() {
  calibrate_to(500.0)
  Console.print("")
  calibrate_to(950.0)
}
