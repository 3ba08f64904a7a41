import ./tangle { Tangle }

fn at(x: F64, y: F64) -> Joint { Joint { position: Vector { x, y } } }

fn one_ribbon(links: Int) -> List<Ribbon> {
  var tangle = Tangle()
  tangle.add(links)
  tangle.ribbons
}

test "a ribbon weighs a gram for each meter that hangs, however much more lies on the floor" {
  hanging = [at(0.0, 27.0), at(0.0, 17.0), at(0.0, 7.0)]
  lying = List.filled_by(each(1, 2, 30), i => at(F64(i) * 10.0, 0.0))
  joints = hanging.map(joint => joint) + lying
  expect weights(joints, one_ribbon(joints.size - 1)).sum().is_near(0.27, 1e-9)
}

test "a level link in midair hangs half from each end" {
  expect weights([at(0.0, 80.0), at(10.0, 80.0)], one_ribbon(1)) == [0.05, 0.05]
}

test "a taut link draws its ends together equally, and the slack one below it does nothing" {
  forces = pulls([at(0.0, 50.0), at(0.0, 39.5), at(0.0, 30.0)], one_ribbon(2))
  expect forces == [Vector { y: -12.0 }, Vector { y: 12.0 }, Vector {}]
}

test "a taut link whose ends are rushing together doesn't push them apart" {
  rushing = Joint { position: Vector { x: 10.1 }, velocity: Vector { x: -900.0 } }
  expect tension(at(0.0, 0.0), rushing) == 0.0
}

// Joint 1 is the knot. Its link to joint 0 is 0.5 cm too long, and the one to joint 2 is 6 by 8 cm
// and a tenth more, so that's 1 cm too long. The link to joint 4 is slack.
test "a knot is pulled by its taut links, and not by its slack one" {
  var tangle = Tangle()
  for _ in 0..3 { tangle.add(1) }
  for moved in [3, 5] { tangle.tie(moved, 1) }
  knot = at(0.0, 50.0)
  joints = [at(0.0, 60.5), knot, at(6.6, 41.2), knot, at(each(-9.9, 3.0), 50.0), knot]
  forces = pulls(joints, tangle.ribbons)
  expect forces[1].distance_to(Vector { x: 14.4, y: 12.0 - 19.2 }) < 1e-9
  expect forces[2].distance_to(Vector { x: -14.4, y: 19.2 }) < 1e-9
  expect forces[0] == Vector { y: -12.0 } and forces[4] == Vector {}
}
