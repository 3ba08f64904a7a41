// Plays at random in the room that the page starts with, and checks what should always be so.
import ./badge { Stock }
import ./helpers { let_pass }
import ./loads
import ./play
import ./room { ceiling }
import ./vector { Vector }

// A ribbon, and a number of links back from its tail. Both wrap round.
data Pick { ribbon: u8, along: u8 }

type Move =
  | bat(balloon: u8, x: i16, y: i16)
  | snip(Pick)
  | drag(Pick, x: i16, y: i16)
  | tie(Pick, Pick)
  | badge(Pick, Stock)
  | resize(width: u8)
  | doze

fn spot_of(room: Room, pick: Pick) -> Spot {
  ribbon = Int(pick.ribbon) % room.tangle.ribbons.size
  tail = room.tail_of(ribbon)
  spot = Spot { ribbon, along: tail.along - Int(pick.along) % (tail.along + 1) }
  if room.is_neck(spot) { tail } else { spot }
}

fn make(edit room: Room, move: Move) {
  match move {
    :bat(balloon, x, y) =>
      play.bat(edit room, Int(balloon) % room.balloons.size, Vector { x: F64(x), y: F64(y) })
    :snip(pick) => _ = play.snip(edit room, spot_of(room, pick))
    :drag(pick, x, y) => {
      _ = play.take_hold(edit room, spot_of(room, pick))
      play.lead(edit room, Vector { x: F64(x), y: F64(y) })
    }
    :tie(from, to) => {
      _ = play.take_hold(edit room, spot_of(room, from))
      _ = play.tie_to(edit room, spot_of(room, to))
    }
    :badge(pick, stock) => _ = play.hang_badge(edit room, spot_of(room, pick), "Mo", stock)
    :resize(width) => room.resize(300.0 + F64(width) * 5.0)
    :doze => room.clock.doze()
  }
}

fn longest_link(room: Room) -> F64 {
  var longest = 0.0
  for ribbon in room.tangle.ribbons {
    for along in 0..ribbon.links() {
      (a, b) = (room.joints[ribbon.joints[along]], room.joints[ribbon.joints[along + 1]])
      longest = max(longest, a.position.distance_to(b.position))
    }
  }

  longest
}

test "no play loses a link, strands a badge, leaves a knot unfinished or tears a ribbon" (
  moves: List<Move>,
) {
  set_time_limit(120s)
  var room = room_of_width(400.0)
  necks = List.filled_by(room.balloons.size, number => room.neck_of(number))
  for move in moves {
    make(edit room, move)
    motion.advance(edit room, 0.1)
  }

  play.let_go(edit room)
  let_pass(edit room, 4)
  expect room.hand == :empty and longest_link(room) < loads.link_length * 1.25
  expect room.tangle.ribbons.sum(ribbon => ribbon.links()) == 22 + 11 + 32 + 10 + 30 + 35 + 18 + 26
  expect room.joints.size == room.tangle.joint_count
  expect room.joints.all(
    it => 0.0 <= it.position.x <= room.width and 0.0 <= it.position.y <= ceiling
  )
  expect room.badges.all(badge => room.tangle.end_at(badge.joint) is not none)
  for number in 0..room.balloons.size {
    expect room.neck_of(number) == necks[number]
    expect not room.tangle.is_knot(necks[number])
  }
}

test "the heaviest knot that can be made, flung about, comes to rest in one piece" {
  var room = room_of_width(1600.0)
  for ribbon in 0..12 {
    for _ in 0..3 {
      _ = play.hang_badge(edit room, room.tail_of(ribbon), "Mo", :brass)
    }
  }

  for ribbon in 1..12 {
    expect play.take_hold(edit room, room.tail_of(ribbon))
    _ = play.tie_to(edit room, room.tail_of(0))
    play.let_go(edit room)
    let_pass(edit room, 3)
  }

  expect room.tangle.bunch_of(0).size == 12
  expect play.take_hold(edit room, Spot { ribbon: 0, along: 1 })
  for corner in [Vector { x: 1600.0, y: 400.0 }, Vector {}, Vector { x: 900.0, y: 400.0 }] {
    play.lead(edit room, corner)
    let_pass(edit room, 2)
    expect longest_link(room) < 3.0 * loads.link_length
  }

  play.let_go(edit room)
  let_pass(edit room, 10)
  expect longest_link(room) < loads.link_length * 1.05
}

// Pearl's tail is one link from the first knot, so it's swung about by what's brought toward it.
test "a second knot between two ribbons is finished, though each drags the other" {
  var room = room_of_width(400.0)
  moves: List<Move> = [
    :doze,
    :tie(Pick { ribbon: 0, along: 1 }, Pick { ribbon: 1, along: 5 }),
    :doze,
    :tie(Pick { ribbon: 1, along: 1 }, Pick { ribbon: 0, along: 0 }),
    :doze,
  ]

  for move in moves {
    make(edit room, move)
    motion.advance(edit room, 0.1)
  }

  let_pass(edit room, 4)
  expect room.hand == :empty and room.tangle.knots().size == 3
}
