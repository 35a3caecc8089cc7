import random
import ./model { Model }
import ./ranking { ranking_of }

// Each knob may be turned by up to `limit` either way.
fn planned(ranks: [Int], model: Model, misses: [F64], limit: F64) -> Plan {
  bounds = model.slopes[0].map(_ => Bounds { low: -limit, high: limit })
  spans = bounds.map(_ => 2.0 * limit)
  plan_by_rank(ranking_of(ranks), Problem(model, misses, spans), bounds, spans)
}

test "a later rank gets what an earlier one can spare, with a margin until that's most of the gain" {
  model = Model { slopes: [[0.01], [0.01]] }
  expect planned([1, 2], model, [-9.0, -20.0], 5000.0).turns == [950.0]
  expect planned([2, 1], model, [-9.0, -20.0], 5000.0).turns == [1950.0]
  expect planned([1, 2], model, [0.5, -10.5], 5000.0).turns == [30.0]
  expect planned([1, 2], model, [1.0, -10.0], 5000.0).turns == [0.0]
}

test "a rank that can't be met keeps its knob, and a later rank gets the other" {
  far = each(-50.0, -1e9)
  model = Model { slopes: [[1.0, 0.0], [1.0, 1.0]] }
  found = planned([1, 2], model, [far, 0.0], 20.0)
  expect found.turns == [20.0, -20.0]
}

test "a rank that can't be met lends a knob that barely moves it, as far as it rounds the same" {
  model = Model { slopes: [[4e-6], [1.0]] }
  expect planned([1, 2], model, [5.0, -20.0], 100.0).turns == [20.0]
  expect 20.0 <= planned([1, 2], model, [5.0003, -90.0], 100.0).turns[0] < 50.0
}

// Plans from where each move ends, until there's none, and returns the misses that are left.
fn settled(ranking: Ranking, model: Model, start: [F64], limit: F64) -> List<F64> {
  var bounds = model.slopes[0].map(_ => Bounds { low: -limit, high: limit }), misses = copy start
  spans = bounds.map(_ => 2.0 * limit)
  for _ in 0..30 {
    found = plan_by_rank(ranking, Problem(model, misses, spans), bounds, spans)
    if found.turns.all(turn => turn == 0.0) { return misses }
    expect ranking.is_gain(misses, found.misses)
    misses = found.misses
    for k, edit room in bounds {
      expect room.low <= found.turns[k] <= room.high and found.turns[k] == found.turns[k].round()
      room = Bounds { low: room.low - found.turns[k], high: room.high - found.turns[k] }
    }
  }

  panic("it should have settled")
}

test "its moves end where trying every move would" {
  for seed in 0..1000 {
    var rng = random.new(seed)
    is_whole = seed % 2 == 0  // whole slopes make many ties, which later ranks have to decide
    slopes = List.filled_by(rng.between(2, 5), _ => {
      List.filled_by(3, _ => if is_whole { F64(rng.between(-2, 2)) } else { 3.0 * rng.normal() })
    })

    model = Model { slopes }
    start = slopes.map(_ => (8.0 * rng.normal()).round())
    ranking = ranking_of(slopes.map(_ => rng.between(1, 3)))
    found = settled(ranking, model, start, 4.0)
    is_beaten = List.filled_by(9 * 9 * 9, n => n).any(n => {
      turns = [n % 9, n / 9 % 9, n / 81].map(digit => F64(digit - 4))
      ranking.is_gain(found, model.predict(start, turns))
    })

    expect not is_beaten
  }
}
