import ./balloon { helium_for }
import ./helpers { burst, let_pass, neck_height, room_with }
import ./play
import ./room { Arrival }

test "a balloon settles a meter up for each gram of lift, from above or below" {
  lift = each(0.35, 1.23, 2.9)
  var room = room_with([(1.8, 34)])
  room.edit_balloons()[0].helium = helium_for(lift)
  let_pass(edit room, 40)
  expect neck_height(room, 0).is_near(lift * 100.0, 3.0)
  expect room.balloons[0].carrying.is_near(lift, 0.01)
}

test "more ribbon on the floor makes no difference to the height" {
  var room = room_with([(1.5, 17), (1.5, 60)])
  let_pass(edit room, 30)
  expect neck_height(room, 0).is_near(neck_height(room, 1), 0.5)
}

test "a balloon that can lift its whole ribbon goes to the ceiling, and carries just that" {
  var room = room_with([(1.0, 20)])
  room.edit_balloons()[0].helium = helium_for(2.4)
  let_pass(edit room, 20)
  expect room.balloons[0].body.position.y.is_near(400.0 - room.balloons[0].radius(), 0.5)
  expect room.balloons[0].carrying.is_near(2.0, 0.01)
}

test "a balloon that can't hold itself up ends on the floor" {
  var room = room_with([(1.0, 20)])
  room.edit_balloons()[0].helium = helium_for(-0.8)
  let_pass(edit room, 20)
  expect room.balloons[0].body.position.y.is_near(room.balloons[0].radius(), 0.5)
}

test "balloons in the same place jostle apart, and neither holds the other up" {
  var room = room_with([])
  room.add_balloon(300.0, Arrival { look: :pearl, lift: 1.5, links: 20 })
  room.add_balloon(302.0, Arrival { look: :gold, lift: 1.7, links: 20 })
  let_pass(edit room, 30)
  (pearl, gold) = (room.balloons[0], room.balloons[1])
  expect pearl.body.position.distance_to(gold.body.position) > pearl.radius() + gold.radius() - 1.0
  expect neck_height(room, 0).is_near(150.0, 2.0) and neck_height(room, 1).is_near(170.0, 2.0)
}

test "the room moves the same way at any frame rate" {
  var slow = room_with([(1.5, 20)])
  slow.edit_balloons()[0].body.velocity.y = 300.0
  var fast = copy slow
  let_pass(edit slow, 1)
  for _ in 0..144 { advance(edit fast, 1.0 / 144.0) }
  expect neck_height(slow, 0) > 180.0 and neck_height(fast, 0).is_near(neck_height(slow, 0), 1.0)
}

test "a leaking balloon kneels, by a meter for each gram that it loses" {
  var room = room_with([])
  room.add_balloon(300.0, Arrival { look: :pearl, lift: 2.0, links: 30, leak: 0.6 })
  room.clock.doze()
  let_pass(edit room, 45)

  // That was five seconds for the hour's doze, and forty for ten minutes more.
  expect room.balloons[0].lift().is_near(1.3, 0.001)
  expect neck_height(room, 0).is_near(130.0, 3.0)
}

test "a balloon wanders with the vents, and stays in midair" {
  var room = room_with([(1.5, 25)])
  room.air.is_moving = true
  var places = List<F64>()
  for _ in 0..60 {
    let_pass(edit room, 1)
    places.push(room.balloons[0].body.position.x)
    expect 120.0 < neck_height(room, 0) < 190.0
  }

  expect places.any(x => (x - 300.0).abs() > 50.0)
}

test "a balloon goes limp and stops leaking, 1.3 g short of holding itself up" {
  var room = room_with([])
  room.add_balloon(300.0, Arrival { look: :pearl, lift: 1.0, links: 10, leak: 9.0 })
  room.clock.doze()
  let_pass(edit room, 5)
  expect room.balloons[0].lift().is_near(-1.3, 1e-9)
}

test "a scrap neither jostles a balloon that it falls through, nor is jostled" {
  var room = room_with([])
  room.add_balloon(300.0, Arrival { look: :pearl, lift: 3.8, links: 5 })
  room.add_balloon(305.0, Arrival { look: :gold, lift: 1.0, links: 20 })
  burst(edit room, 0)
  let_pass(edit room, 5)
  expect neck_height(room, 0) < 1.0 and room.balloons[0].body.position.x.is_near(300.0, 0.1)
  expect room.balloons[1].body.position.x.is_near(306.0, 1.0)
}

test "a scrap lies still however it's batted, but follows its ribbon" {
  var room = room_with([(3.8, 10)])
  burst(edit room, 0)
  let_pass(edit room, 5)
  before = room.balloons[0].body.position
  play.tap(edit room, 0, before)
  play.bat(edit room, 0, Vector { x: 500.0, y: 500.0 })
  let_pass(edit room, 1)
  expect room.balloons[0].body.position.distance_to(before) < 0.01

  expect play.take_hold(edit room, room.tail_of(0))
  play.lead(edit room, Vector { x: 400.0, y: 300.0 })
  let_pass(edit room, 10)
  expect room.balloons[0].body.position.distance_to(Vector { x: 400.0, y: 200.0 }) < 3.0
  expect room.balloons[0].carrying.is_near(-3.0, 0.02)
}
