import ./balloon { helium_for }
import ./helpers { let_pass, neck_height, room_with, tie, tie_tails }

test "a batted balloon flies off, and comes back to its height" {
  var room = room_with([(1.5, 30)])
  below_left = room.balloons[0].body.position - 10.0
  tap(edit room, 0, below_left)
  let_pass(edit room, 1)
  expect neck_height(room, 0) > 220.0 and room.balloons[0].body.position.x > 330.0
  let_pass(edit room, 30)
  expect neck_height(room, 0).is_near(150.0, 3.0)
}

test "snipping off ribbon that's on the floor changes nothing" {
  var room = room_with([(1.5, 30)])
  expect snip(edit room, Spot { ribbon: 0, along: 18 }) == :cut(18, 12)
  let_pass(edit room, 20)
  expect neck_height(room, 0).is_near(150.0, 2.0)
}

test "snipping off ribbon that hangs sends the balloon to the ceiling, and the offcut to the floor" {
  var room = room_with([(1.5, 30)])
  expect snip(edit room, Spot { ribbon: 0, along: 11 }) == :cut(11, 19)
  let_pass(edit room, 20)
  expect neck_height(room, 0) > 340.0 and room.balloons[0].carrying.is_near(1.1, 0.01)
  expect room.tangle.ribbons[1].joints.all(joint => room.joints[joint].position.y < 0.1)
}

test "a snip at an end takes off one link, until there's only one" {
  var room = room_with([(1.5, 2)])
  expect snip(edit room, Spot { ribbon: 0, along: 2 }) == :cut(1, 1)
  expect snip(edit room, Spot { ribbon: 1, along: 0 }) == :too_short
}

test "balloons that are tied on the floor, where their ribbons lie slack, share nothing" {
  var room = room_with([(2.0, 35), (0.6, 25)])
  tie_tails(edit room, 0, 1)
  let_pass(edit room, 40)
  expect neck_height(room, 0).is_near(200.0, 3.0) and neck_height(room, 1).is_near(60.0, 3.0)
}

// The second balloon's 10 links weigh 1 g and it can't lift itself by 0.5 g, so the first one has
// all that to carry besides its own 0.5 g of ribbon.
test "a balloon that weakens hands its load to the one that it's tied to" {
  var room = room_with([(2.6, 5), (1.4, 10)])
  tie_tails(edit room, 0, 1)
  let_pass(edit room, 30)
  expect room.balloons[0].carrying < 0.8 and room.balloons[1].carrying > 0.7
  room.edit_balloons()[1].helium = helium_for(-0.5)
  let_pass(edit room, 30)
  expect room.balloons[0].carrying.is_near(2.0, 0.02)
  expect room.balloons[1].carrying.is_near(-0.5, 0.02) and neck_height(room, 1) > 150.0
}

test "the scissors unpick a knot, and cut nothing" {
  var room = room_with([(2.0, 25), (1.0, 20)])
  tie(edit room, Spot { ribbon: 0, along: 25 }, Spot { ribbon: 1, along: 8 })
  expect room.tangle.bunch_of(0) == [0, 1]
  expect snip(edit room, Spot { ribbon: 1, along: 8 }) == :untied
  expect room.tangle.bunch_of(0) == [0] and room.tangle.ribbons.map(it => it.links()) == [25, 20]
}

test "a held ribbon follows the hand, and pulls its balloon down from the ceiling" {
  var room = room_with([(3.0, 15)])
  expect take_hold(edit room, Spot { ribbon: 0, along: 10 })
  lead(edit room, Vector { x: 500.0, y: 50.0 })
  let_pass(edit room, 15)
  expect neck_height(room, 0).is_near(150.0, 2.0) and room.balloons[0].carrying.is_near(3.0, 0.02)
  let_go(edit room)
  let_pass(edit room, 15)
  expect neck_height(room, 0) > 330.0
}

test "nothing is tied to a neck or to the same ribbon, and a knot isn't dropped half made" {
  var room = room_with([(2.0, 25), (1.0, 20)])
  expect take_hold(edit room, Spot { ribbon: 0, along: 25 })
  expect not tie_to(edit room, Spot { ribbon: 1, along: 0 })
  expect not tie_to(edit room, Spot { ribbon: 0, along: 3 })
  expect tie_to(edit room, Spot { ribbon: 1, along: 1 })
  let_go(edit room)
  expect not take_hold(edit room, Spot { ribbon: 1, along: 5 })
  let_pass(edit room, 2)
  expect room.tangle.bunch_of(0) == [0, 1]
}

test "a badge on the floor weighs on nothing" {
  var room = room_with([(1.5, 30)])
  expect hang_badge(edit room, Spot { ribbon: 0, along: 2 }, "Mo", :brass)
  let_pass(edit room, 20)
  expect neck_height(room, 0).is_near(150.0, 2.0) and room.balloons[0].carrying.is_near(1.5, 0.01)
}

test "a badge that's too heavy moors a balloon at the length of its ribbon" {
  var room = room_with([(2.5, 18)])
  expect hang_badge(edit room, Spot { ribbon: 0, along: 18 }, "Mo", :card)
  let_pass(edit room, 30)
  expect neck_height(room, 0).is_near(180.0, 2.0)
  expect snip(edit room, Spot { ribbon: 0, along: 18 }) == :badge_taken("Mo")
  let_pass(edit room, 20)
  expect neck_height(room, 0) > 330.0
}

// The second balloon's ribbon is long enough to lie slack on the floor.
test "a badge is carried by the taut ribbon, and not by the slack one" {
  var room = room_with([(2.0, 10), (0.5, 50)])
  expect hang_badge(edit room, Spot { ribbon: 0, along: 10 }, "Mo", :paper)
  tie_tails(edit room, 0, 1)
  let_pass(edit room, 60)

  // The first has 0.6 g to spare after its ribbon and the badge, which lifts 60 cm of the other's.
  expect room.joints[room.badges[0].joint].position.y.is_near(60.0, 3.0)
  expect neck_height(room, 1).is_near(50.0, 3.0)
}

test "an offcut takes badges on either end, and three at most on each" {
  var room = room_with([(1.5, 30)])
  _ = snip(edit room, Spot { ribbon: 0, along: 20 })
  for _ in 0..3 {
    expect hang_badge(edit room, Spot { ribbon: 1, along: 2 }, "Mo", :card)
  }

  expect not hang_badge(edit room, Spot { ribbon: 1, along: 0 }, "Mo", :card)
  expect hang_badge(edit room, Spot { ribbon: 1, along: 8 }, "Tom", :card)
  expect room.badges.map(badge => badge.joint) == [31, 31, 31, 30]
}

test "a batted balloon knocks another along, and doesn't pass through it" {
  var room = room_with([(1.5, 20), (1.5, 20)])
  bat(edit room, 0, Vector { x: 600.0 })
  let_pass(edit room, 2)
  (batted, struck) = (room.balloons[0].body.position.x, room.balloons[1].body.position.x)
  expect batted < struck and struck > 450.0
}

// Ten links weigh 1 g, and the badges weigh 0.4 g and 1.2 g.
test "the badges on an end all weigh, and come off with the newest first" {
  var room = room_with([(3.0, 10)])
  tail = room.tail_of(0)
  expect hang_badge(edit room, tail, "Mo", :paper) and hang_badge(edit room, tail, "Tom", :card)
  let_pass(edit room, 20)
  expect room.balloons[0].carrying.is_near(2.6, 0.01)
  expect snip(edit room, tail) == :badge_taken("Tom")
  let_pass(edit room, 20)
  expect room.balloons[0].carrying.is_near(1.4, 0.01)
}

// The second ribbon's end is knotted one link up from the first one's tail.
test "a snip at an end that's a link from a knot leaves the knot on the longer piece" {
  var room = room_with([(2.0, 25), (1.0, 20)])
  tie(edit room, Spot { ribbon: 1, along: 20 }, Spot { ribbon: 0, along: 24 })
  expect snip(edit room, Spot { ribbon: 0, along: 25 }) == :cut(24, 1)
  expect room.tangle.bunch_of(0) == [0, 1] and room.tangle.bunch_of(2) == [2]
}

// The offcut has 30 links, and is knotted to the first ribbon one link from its head.
test "a snip at an offcut's head that's a link from a knot leaves the knot on the longer piece" {
  var room = room_with([(2.0, 10), (0.5, 40)])
  expect snip(edit room, Spot { ribbon: 1, along: 10 }) == :cut(10, 30)
  tie(edit room, Spot { ribbon: 2, along: 1 }, Spot { ribbon: 0, along: 10 })
  expect snip(edit room, Spot { ribbon: 2, along: 0 }) == :cut(29, 1)
  expect room.tangle.bunch_of(0).map(ribbon => room.tangle.ribbons[ribbon].links()) == [10, 29]
}

test "a knot is still finished if either ribbon is cut while it's on its way" {
  var room = room_with([(2.0, 25), (1.0, 20)])
  expect take_hold(edit room, room.tail_of(0)) and tie_to(edit room, room.tail_of(1))
  cut = each(0, 1)
  expect snip(edit room, Spot { ribbon: cut, along: 10 }) is :cut(10, _)
  let_pass(edit room, 2)
  expect room.hand == :empty and room.tangle.bunch_of(2) == [1 - cut, 2]
}

test "no swipe bats a balloon faster than 9 m a second" {
  var room = room_with([(1.5, 20)])
  bat(edit room, 0, Vector { x: 3000.0, y: -4000.0 })
  expect room.balloons[0].body.velocity.distance_to(Vector { x: 540.0, y: -720.0 }) < 1e-9
}
