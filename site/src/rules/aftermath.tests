// Plays at random in the room that the page starts with, and checks what should always be so.
import random
import ./badge { Stock }
import ./helium { Setting }
import ./helpers { let_pass, room_with }
import ./kept
import ./loads
import ./play
import ./room { ceiling }
import ./vector { Vector }

// A ribbon, and a number of links back from its tail. Both wrap round.
data Pick { ribbon: u8, along: u8 }

type Move =
  | bat(balloon: u8, x: i16, y: i16)
  | snip(Pick)
  | drag(Pick, x: i16, y: i16)
  | tie(Pick, Pick)
  | badge(Pick, Stock)
  | puff(Pick, Setting)
  | fill_up(Pick)
  | let_down(Pick)
  | resize(width: u8)
  | doze
  | tap(balloon: u8, x: i8, y: i8)
  | let_go
  | start_over
  | undo

fn spot_of(room: Room, pick: Pick) -> Spot {
  ribbon = Int(pick.ribbon) % room.tangle.ribbons.size
  tail = room.tail_of(ribbon)
  spot = Spot { ribbon, along: tail.along - Int(pick.along) % (tail.along + 1) }
  if room.is_neck(spot) { tail } else { spot }
}

// As on the page, `earlier` gets the room from before each move that can be undone.
fn make(edit room: Room, edit earlier: List<Room>, move: Move) {
  if move is :snip(_)
      | :badge(_, _)
      | :puff(_, _)
      | :fill_up(_)
      | :let_down(_)
      | :doze
      | :start_over {
    earlier.push(room)
  }

  match move {
    :bat(balloon, x, y) =>
      play.bat(edit room, Int(balloon) % room.balloons.size, Vector { x: F64(x), y: F64(y) })
    :snip(pick) => _ = play.snip(edit room, spot_of(room, pick))
    :drag(pick, x, y) => {
      _ = play.take_hold(edit room, spot_of(room, pick))
      play.lead(edit room, Vector { x: F64(x), y: F64(y) })
    }
    :tie(from, to) => {
      _ = play.take_hold(edit room, spot_of(room, from))
      earlier.push(room)
      _ = play.tie_to(edit room, spot_of(room, to))
    }
    :badge(pick, stock) => _ = play.hang_badge(edit room, spot_of(room, pick), "Mo", stock)
    :puff(pick, setting) => _ = helium.puff(edit room, spot_of(room, pick).ribbon, setting)

    // Single puffs would seldom add up to a burst, or to a limp balloon.
    :fill_up(pick) => for _ in 0..4 {
      _ = helium.puff(edit room, spot_of(room, pick).ribbon, :fill)
    }
    :let_down(pick) => for _ in 0..8 {
      _ = helium.puff(edit room, spot_of(room, pick).ribbon, :let_out)
    }
    :resize(width) => room.resize(300.0 + F64(width) * 5.0)
    :doze => room.clock.doze()
    :tap(balloon, x, y) => {
      number = Int(balloon) % room.balloons.size
      from = room.balloons[number].body.position + Vector { x: F64(x), y: F64(y) }
      play.tap(edit room, number, from)
    }
    :let_go => play.let_go(edit room)
    :start_over => room = room_of_width(400.0)
    :undo => {
      var saved = earlier.pop() else return
      play.resume(edit saved, room.width, room.air)
      room = saved
    }
  }
}

fn longest_link(room: Room) -> F64 {
  var longest = 0.0
  for ribbon in room.tangle.ribbons {
    for along in 0..ribbon.links() {
      (a, b) = (room.joints[ribbon.joints[along]], room.joints[ribbon.joints[along + 1]])
      longest = max(longest, a.position.distance_to(b.position))
    }
  }

  longest
}

test "no play loses a link, strands a badge, leaves a knot unfinished or tears a ribbon" (
  moves: List<Move>,
) {
  set_time_limit(120s)
  var room = room_of_width(400.0), earlier = List<Room>()
  necks = List.filled_by(room.balloons.size, number => room.neck_of(number))
  for move in moves {
    make(edit room, edit earlier, move)
    motion.advance(edit room, 0.1)
    expect_in_one_piece(room, necks)
  }

  play.let_go(edit room)
  let_pass(edit room, 4)
  expect room.hand == :empty and longest_link(room) < loads.link_length * 1.25
  expect_in_one_piece(room, necks)
}

fn expect_in_one_piece(room: Room, necks: [Int]) {
  // The pieces of each balloon's ribbon add up to what it came with.
  for number, links in [22, 11, 32, 10, 30, 35, 18, 26] {
    expect room.tangle.ribbons.filter(it => it.origin == number).sum(it => it.links()) == links
  }

  expect room.joints.size == room.tangle.joint_count
  expect room.joints.all(
    it => 0.0 <= it.position.x <= room.width and 0.0 <= it.position.y <= ceiling
  )
  expect room.badges.all(badge => room.tangle.end_at(badge.joint) is not none)
  for number in 0..room.balloons.size {
    expect room.neck_of(number) == necks[number]
    expect not room.tangle.is_knot(necks[number])
  }
}

fn all_helium(room: Room) -> F64 { room.tank_grams() + room.balloons.map(it => it.helium).sum() }

test "no play makes helium, or gives a balloon more than the tank loses" (moves: List<Move>) {
  set_time_limit(120s)
  var room = room_of_width(400.0), earlier = List<Room>()
  for move in moves {
    before = copy room
    make(edit room, edit earlier, move)
    motion.advance(edit room, 0.1)
    if move is :undo | :start_over { continue }
    drawn = before.tank_grams() - room.tank_grams()
    expect drawn >= 0.0 or move is :puff(_, :let_out) | :let_down(_)
    expect all_helium(room) <= all_helium(before) + 1e-12
    for i, balloon in room.balloons {
      expect balloon.helium <= before.balloons[i].helium + max(0.0, drawn) + 1e-12
      expect balloon.lift() <= 4.0
    }
  }
}

// All that the guest could tell about a room. Each point is named by the first place on a ribbon
// that it's at, since its number may change.
fn description(room: Room) -> List<Text> {
  var lines: List<Text> = ["{room.width} {room.clock.minutes} {room.clock.wakes_at}"]
  lines.push("{room.tank_tenths} tenths")
  for ribbon in room.tangle.ribbons {
    lines.push("{ribbon.origin}: {ribbon.joints.map(joint => point_name(room, joint)).join(", ")}")
  }

  for it in room.balloons {
    Vector { x, y } = it.body.position
    lines.push(
      "{it.look.label} {x} {y} {it.helium} {it.leak} {it.carrying} {it.load_before_cut else -1.0}"
    )
  }

  for it in room.badges {
    lines.push("{it.name} {it.stock.label} {it.was_left_behind} {point_name(room, it.joint)}")
  }

  if room.hand is :tying(joint, target) {
    lines.push("{point_name(room, joint)} to {point_name(room, target)}")
  }

  lines
}

fn point_name(room: Room, number: Int) -> Text {
  joint = room.joints[number]
  for i, ribbon in room.tangle.ribbons {
    along = ribbon.joints.find(number) else continue
    return "{i}/{along} at {joint.position.x} {joint.position.y} {joint.depth}"
  }

  panic("it's on no ribbon")
}

// Every other move is made in the room that came back.
test "a room that's kept after any play comes back the same, and can be played on" (
  moves: List<Move>,
  is_spacious: Bool,
) {
  set_time_limit(120s)
  var room = room_of_width(if is_spacious { 900.0 } else { 400.0 }), earlier = List<Room>()
  for i, move in moves {
    make(edit room, edit earlier, move)
    back = kept.room_in(kept.text_of(room)) else panic("it didn't come back")
    expect description(back) == description(room) and back.hand is not :holding(_, _)
    if i % 2 == 0 { room = back }
    motion.advance(edit room, 0.1)
  }
}

// Generated lists seldom tie two ribbons twice, or undo a snip while a knot is on its way. Here the
// moves crowd onto the last few links of three ribbons, and most of them are knots.
test "knots that are crowded together are all finished, through snips and undos" (seed: u32) {
  set_time_limit(120s)
  var room = room_with([(2.6, 6), (1.4, 9), (0.5, 12)]), earlier = List<Room>()
  var dice = random.new(seed)
  for _ in 0..12 {
    from = Pick { ribbon: u8(dice.below(4)), along: u8(dice.below(6)) }
    to = Pick { ribbon: u8(dice.below(4)), along: u8(dice.below(6)) }
    make(edit room, edit earlier, :tie(from, to))
    motion.advance(edit room, 0.02)
    meanwhile: List<Move> = [:let_go, :snip(from), :snip(to), :badge(from, :brass), :undo]
    for _ in 0..dice.below(3) { make(edit room, edit earlier, meanwhile[dice.below(5)]) }
    play.let_go(edit room)

    // The hand goes at 650 cm a second, and slows over the last stretch.
    if room.hand is :tying(joint, target) {
      gap = room.joints[joint].position.distance_to(room.joints[target].position)
      motion.advance(edit room, gap / 650.0 + 0.1)
    }

    expect room.hand == :empty
  }

  let_pass(edit room, 3)
  expect longest_link(room) < loads.link_length * 1.25
  expect room.tangle.ribbons.sum(ribbon => ribbon.links()) == 6 + 9 + 12
}

test "the heaviest knot that can be made, flung about, comes to rest in one piece" {
  var room = room_of_width(1600.0)
  for ribbon in 0..12 {
    for _ in 0..3 {
      _ = play.hang_badge(edit room, room.tail_of(ribbon), "Mo", :brass)
    }
  }

  for ribbon in 1..12 {
    expect play.take_hold(edit room, room.tail_of(ribbon))
    _ = play.tie_to(edit room, room.tail_of(0))
    play.let_go(edit room)
    let_pass(edit room, 3)
  }

  expect room.tangle.bunch_of(0).size == 12
  expect play.take_hold(edit room, Spot { ribbon: 0, along: 1 })
  for corner in [Vector { x: 1600.0, y: 400.0 }, Vector {}, Vector { x: 900.0, y: 400.0 }] {
    play.lead(edit room, corner)
    let_pass(edit room, 2)
    expect longest_link(room) < 3.0 * loads.link_length
  }

  play.let_go(edit room)
  let_pass(edit room, 10)
  expect longest_link(room) < loads.link_length * 1.05
}

// Pearl's tail is one link from the first knot, so it's swung about by what's brought toward it.
test "a second knot between two ribbons is finished, though each drags the other" {
  var room = room_of_width(400.0), earlier = List<Room>()
  moves: List<Move> = [
    :doze,
    :tie(Pick { ribbon: 0, along: 1 }, Pick { ribbon: 1, along: 5 }),
    :doze,
    :tie(Pick { ribbon: 1, along: 1 }, Pick { ribbon: 0, along: 0 }),
    :doze,
  ]

  for move in moves {
    make(edit room, edit earlier, move)
    motion.advance(edit room, 0.1)
  }

  let_pass(edit room, 4)
  expect room.hand == :empty and room.tangle.knots().size == 3
}
