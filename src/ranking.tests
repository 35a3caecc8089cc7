import random
import ./ranks { is_ahead }

pub fn ranking_of(ranks: [Int]) -> Ranking {
  Ranking(ranks.map(rank => Target("any", 0.0, 1.0, rank)))
}

test "progress on a later rank counts only if no earlier rank loses" {
  ranking = ranking_of([7, 3])
  expect ranking.is_progress([9.0, 0.0], [5.0, 1.0], 0.03)
  expect ranking.is_progress([0.0, 9.0], [50.0, 5.0], 0.03)
  expect not ranking.is_progress([9.0, 0.0], [0.0, 1.001], 0.03)
  expect not ranking.is_progress([9.0, 9.0], [9.0, 8.99], 0.03)
}

test "a move is a gain just when its trial would be ahead" {
  var rng = random.new(each(0..200))
  targets = List.filled_by(rng.between(1, 4), _ => Target("any", 0.0, 1.0, rng.between(1, 3)))
  levels = targets.map(_ => [1.0, 1.0005, 5.0][rng.below(3)])
  before = levels.map(level => level + 0.0005 * rng.normal())
  after = levels.map(level => level + 0.0005 * rng.normal())
  expect Ranking(targets).is_gain(before, after) == is_ahead(targets, after, before)
}

test "a loss too small to matter doesn't hide progress, and such a gain isn't progress" {
  ranking = ranking_of([1, 2])
  expect ranking.is_progress([5.0, 9.0], [5.0004, 5.0], 0.03)
  expect not ranking.is_progress([5.0, 9.0], [5.0006, 5.0], 0.03)
  expect not ranking.is_progress([1.0, 9.0], [1.0004, 5.0], 0.03)
  expect not ranking.is_progress([1.0004, 5.0], [1.0001, 9.0], 0.03)
}

test "meeting a target that a far one hides is progress, and losing it rules progress out" {
  ranking = ranking_of([1, 1, 2])
  expect ranking.is_progress([1e4, 2.0, 5.0], [1e4, 1.0, 9.0], 0.03)
  expect not ranking.is_progress([1e4, 1.0, 9.0], [1e4, 2.0, 5.0], 0.03)
}
