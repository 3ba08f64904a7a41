import ./tangle { Tangle }

fn at(x: F64, y: F64) -> Joint { Joint { position: Vector { x, y } } }

fn one_ribbon(links: Int) -> List<Ribbon> {
  var tangle = Tangle()
  tangle.add(links)
  tangle.ribbons
}

test "a ribbon weighs a gram for each meter that hangs, however much more lies on the floor" {
  hanging = [at(0.0, 27.0), at(0.0, 17.0), at(0.0, 7.0)]
  lying = List.filled_by(each(1, 2, 30), i => at(F64(i) * 10.0, 0.0))
  joints = hanging.map(joint => joint) + lying
  expect weights(joints, one_ribbon(joints.size - 1)).sum().is_near(0.27, 1e-9)
}

test "a level link in midair hangs half from each end" {
  expect weights([at(0.0, 80.0), at(10.0, 80.0)], one_ribbon(1)) == [0.05, 0.05]
}

test "a taut link draws its ends together equally, and the slack one below it does nothing" {
  forces = pulls([at(0.0, 50.0), at(0.0, 39.5), at(0.0, 30.0)], one_ribbon(2))
  expect forces == [Vector { y: -12.0 }, Vector { y: 12.0 }, Vector {}]
}

test "a taut link whose ends are rushing together doesn't push them apart" {
  rushing = Joint { position: Vector { x: 10.1 }, velocity: Vector { x: -900.0 } }
  expect tension(at(0.0, 0.0), rushing) == 0.0
}
