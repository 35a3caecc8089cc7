test "turning one knob replaces its slopes, however wild, and leaves the others" {
  var model = Model { slopes: [[1e90, 5.0], [7.0, 6.0]] }
  model.learn([-4.0, 0.0], [10.0, 10.0], [1.0, 1.0], [-7.0, 13.0])
  expect model.slopes == [[2.0, 5.0], [-3.0, 6.0]]
  expect model.predict([1.0, 1.0], [1.0, 2.0]) == [13.0, 10.0]
  expect model.strength(0).is_near(F64(13).sqrt(), 1e-12)
}

test "a surprise is shared by how much of its range each knob was turned" {
  var model = Model.blank(1, 3)
  model.learn([1.0, 100.0, 0.0], [10.0, 1000.0, 0.0], [0.0], [8.0])
  expect model.predict([0.0], [1.0, 0.0, 0.0])[0].is_near(4.0, 1e-12)
  expect model.predict([0.0], [0.0, 100.0, 0.0])[0].is_near(4.0, 1e-12)
}

test "an update explains its trial, and changes nothing at right angles to it" (
  slopes: [i8; 2],
  turn: [i8; 2],
  change: i8,
) {
  if turn == [0, 0] { return }
  along = turn.map(n => F64(n))
  across = [-along[1], along[0]]
  before = Model { slopes: [slopes.map(n => F64(n))] }
  var model = copy before
  model.learn(along, [300.0, 300.0], [2.0], [2.0 + F64(change)])
  expect model.predict([0.0], along)[0].is_near(F64(change), 1e-9)
  expect model.predict([0.0], across)[0].is_near(before.predict([0.0], across)[0], 1e-9)
}
