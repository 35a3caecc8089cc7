import random
import ./ranks { is_ahead }

fn ranking_of(ranks: [Int]) -> Ranking { Ranking(ranks.map(rank => Target("any", 0.0, 1.0, rank))) }

// Each knob may be turned by up to `limit` either way.
fn planned(ranks: [Int], model: Model, misses: [F64], limit: F64) -> Plan {
  bounds = model.slopes[0].map(_ => Bounds { low: -limit, high: limit })
  spans = bounds.map(_ => 2.0 * limit)
  ranking_of(ranks).plan(Problem(model, misses, spans), bounds, spans)
}

test "a later rank gets what an earlier one can spare, with a margin until that's most of the gain" {
  model = Model { slopes: [[0.01], [0.01]] }
  expect planned([1, 2], model, [-9.0, -20.0], 5000.0).turns == [950.0]
  expect planned([2, 1], model, [-9.0, -20.0], 5000.0).turns == [1950.0]
  expect planned([1, 2], model, [0.5, -10.5], 5000.0).turns == [30.0]
  expect planned([1, 2], model, [1.0, -10.0], 5000.0).turns == [0.0]
}

test "a rank that can't be met keeps its knob, and a later rank gets the other" {
  far = each(-50.0, -1e9)
  model = Model { slopes: [[1.0, 0.0], [1.0, 1.0]] }
  found = planned([1, 2], model, [far, 0.0], 20.0)
  expect found.turns == [20.0, -20.0]
}

test "a rank that can't be met lends a knob that barely moves it, as far as it rounds the same" {
  model = Model { slopes: [[4e-6], [1.0]] }
  expect planned([1, 2], model, [5.0, -20.0], 100.0).turns == [20.0]
  expect 20.0 <= planned([1, 2], model, [5.0003, -90.0], 100.0).turns[0] < 50.0
}

test "progress on a later rank counts only if no earlier rank loses" {
  ranking = ranking_of([7, 3])
  expect ranking.is_progress([9.0, 0.0], [5.0, 1.0], 0.03)
  expect ranking.is_progress([0.0, 9.0], [50.0, 5.0], 0.03)
  expect not ranking.is_progress([9.0, 0.0], [0.0, 1.001], 0.03)
  expect not ranking.is_progress([9.0, 9.0], [9.0, 8.99], 0.03)
}

test "a move is a gain just when its trial would be ahead" {
  var rng = random.new(each(0..200))
  targets = List.filled_by(rng.between(1, 4), _ => Target("any", 0.0, 1.0, rng.between(1, 3)))
  levels = targets.map(_ => [1.0, 1.0005, 5.0][rng.below(3)])
  before = levels.map(level => level + 0.0005 * rng.normal())
  after = levels.map(level => level + 0.0005 * rng.normal())
  expect Ranking(targets).is_gain(before, after) == is_ahead(targets, after, before)
}

test "a loss too small to matter doesn't hide progress, and such a gain isn't progress" {
  ranking = ranking_of([1, 2])
  expect ranking.is_progress([5.0, 9.0], [5.0004, 5.0], 0.03)
  expect not ranking.is_progress([5.0, 9.0], [5.0006, 5.0], 0.03)
  expect not ranking.is_progress([1.0, 9.0], [1.0004, 5.0], 0.03)
  expect not ranking.is_progress([1.0004, 5.0], [1.0001, 9.0], 0.03)
}

test "meeting a target that a far one hides is progress, and losing it rules progress out" {
  ranking = ranking_of([1, 1, 2])
  expect ranking.is_progress([1e4, 2.0, 5.0], [1e4, 1.0, 9.0], 0.03)
  expect not ranking.is_progress([1e4, 1.0, 9.0], [1e4, 2.0, 5.0], 0.03)
}

// Plans from where each move ends, until there's none, and returns the misses that are left.
fn settled(ranking: Ranking, model: Model, start: [F64], limit: F64) -> List<F64> {
  var bounds = model.slopes[0].map(_ => Bounds { low: -limit, high: limit }), misses = copy start
  spans = bounds.map(_ => 2.0 * limit)
  for _ in 0..30 {
    found = ranking.plan(Problem(model, misses, spans), bounds, spans)
    if found.turns.all(turn => turn == 0.0) { return misses }
    expect ranking.is_gain(misses, found.misses)
    misses = found.misses
    for k, edit room in bounds {
      expect room.low <= found.turns[k] <= room.high and found.turns[k] == found.turns[k].round()
      room = Bounds { low: room.low - found.turns[k], high: room.high - found.turns[k] }
    }
  }

  panic("it should have settled")
}

test "its moves end where trying every move would" {
  for seed in 0..1000 {
    var rng = random.new(seed)
    is_whole = seed % 2 == 0  // whole slopes make many ties, which later ranks have to decide
    slopes = List.filled_by(rng.between(2, 5), _ => {
      List.filled_by(3, _ => if is_whole { F64(rng.between(-2, 2)) } else { 3.0 * rng.normal() })
    })

    model = Model { slopes }
    start = slopes.map(_ => (8.0 * rng.normal()).round())
    ranking = ranking_of(slopes.map(_ => rng.between(1, 3)))
    found = settled(ranking, model, start, 4.0)
    is_beaten = List.filled_by(9 * 9 * 9, n => n).any(n => {
      turns = [n % 9, n / 9 % 9, n / 81].map(digit => F64(digit - 4))
      ranking.is_gain(found, model.predict(start, turns))
    })

    expect not is_beaten
  }
}
