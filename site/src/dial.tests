fn at(degrees: F64) -> Vector { Vector.toward(degrees.to_radians()) * 50.0 }

test "a slow drag loses no fractions of a degree, however often it goes round" {
  way = each(-1, 1)
  var dial = Dial(), total = 0
  for step in 0..=3_000 { total += dial.follow(at(F64(way * step) * 0.3)) }
  expect total.floor_mod(360) == 180
}

test "a drag from the very middle doesn't jump, and one across it is half a turn" {
  var dial = Dial()
  offsets = [Vector {}, at(40.0), Vector { x: -1.0 }, at(220.0)]
  expect offsets.map(offset => dial.follow(offset).abs()) == [0, 0, 0, 180]
}
