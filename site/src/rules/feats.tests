// Each feat is done here in the room that the page starts with, to show that it can be.
import random
import ./aftermath
import ./badge { Stock }
import ./balloon { helium_for }
import ./helium
import ./helpers {
  burst, cherry, lemon, let_pass, lilac, midnight, neck_height, pearl, room_with, sky, tie,
  tie_tails,
}
import ./kept
import ./motion
import ./play
import ./room { Arrival }
import ./tangle { Spot }
import ./vector { Vector }

// The feats that are recognized while some seconds pass, in the order of the card.
fn earned(edit room: Room, seconds: Int) -> List<Feat> {
  var watcher = Watcher(), seen = List<Feat>()
  for _ in 0..seconds * 10 {
    motion.advance(edit room, 0.1)
    seen.extend(watcher.watch(room, 0.1))
  }

  Feat.all.filter(feat => seen.has(feat))
}

// Bats the first balloon straight up or down for ten seconds, once in so many tenths of a second.
// The feats are looked for five times a second, as they are on the page.
fn earned_by_batting(edit room: Room, speed: F64, tenths: Int) -> List<Feat> {
  var watcher = Watcher(), seen = List<Feat>()
  for tenth in 0..100 {
    if tenth % tenths == 0 { play.bat(edit room, 0, Vector { y: speed }) }
    motion.advance(edit room, 0.1)
    if tenth % 2 == 1 { seen.extend(watcher.watch(room, 0.2)) }
  }

  Feat.all.filter(feat => seen.has(feat))
}

fn shorten(edit room: Room, ribbon: Int, links: Int) {
  expect play.snip(edit room, Spot { ribbon, along: links }) is :cut(_, _)
}

test "dozing through the night earns nothing but the dawn" {
  var room = aftermath.room_of_width(each(330.0, 1000.0))
  for _ in 0..5 {
    room.clock.doze()
    expect earned(edit room, 12) == []
  }

  room.clock.doze()
  expect earned(edit room, 6) == [:see_dawn]
}

test "one good tap takes Cherry up to the mirror ball" {
  var room = midnight()
  below = room.balloons[cherry].body.position + Vector { x: 4.0, y: -15.0 }
  play.tap(edit room, cherry, below)
  expect earned(edit room, 5) == [:sparkle]
}

test "a snip frees a balloon only if it was being held down" {
  var room = midnight()
  shorten(edit room, lemon, 5)
  shorten(edit room, cherry, 25)
  expect earned(edit room, 8) == []
  shorten(edit room, cherry, 8)
  expect earned(edit room, 15) == [:set_free]
}

test "Lemon is weighed down by brass, which then isn't flying, and not by paper" {
  var room = midnight()
  expect play.hang_badge(edit room, Spot { ribbon: lemon, along: 1 }, "Mo", :paper)
  expect earned(edit room, 10) == []
  expect play.hang_badge(edit room, Spot { ribbon: lemon, along: 1 }, "Mo", :brass)
  expect earned(edit room, 10) == [:weigh_down]
}

// Cherry's neck is 1.6 m up and Sky's 2.5 m, so the knot is six links down one and seven the other.
test "Lemon isn't fetched by a load that leaves it near the ceiling" {
  var room = midnight(has_vents: false)
  tie(edit room, Spot { ribbon: cherry, along: 6 }, Spot { ribbon: sky, along: 7 })
  tie(edit room, Spot { ribbon: lemon, along: 18 }, Spot { ribbon: sky, along: 7 })
  expect play.hang_badge(edit room, Spot { ribbon: lemon, along: 18 }, "Mo", :card)
  expect not earned(edit room, 20).has(:weigh_down)
  expect posture_of(room, lemon) == :hovering and reaches_floor(room, lemon)
}

test "brass alone brings Lemon's neck down to 1.8 m, which fetches it" {
  var room = midnight(has_vents: false)
  expect play.hang_badge(edit room, Spot { ribbon: lemon, along: 18 }, "Mo", :brass)
  expect earned(edit room, 20) == [:weigh_down] and neck_height(room, lemon).is_near(180.0, 3.0)
}

test "the parties mix only when there's a balloon of each in a bunch" {
  var room = midnight()
  tie_tails(edit room, cherry, sky)
  expect earned(edit room, 1) == []
  tie_tails(edit room, lilac, sky)
  expect earned(edit room, 1) == [:mingle]
}

test "a badge hovers once it has a tail" {
  var room = midnight()
  shorten(edit room, sky, 10)
  expect play.hang_badge(edit room, Spot { ribbon: sky, along: 10 }, "Mo", :paper)
  expect earned(edit room, 12) == [:set_free]
  tie(edit room, Spot { ribbon: 12, along: 0 }, Spot { ribbon: sky, along: 10 })
  expect earned(edit room, 25).has(:hover_badge)
}

test "Pearl and Lemon fly the brass between them, on short ribbons" {
  var room = midnight()
  for ribbon in [pearl, lemon] { shorten(edit room, ribbon, 6) }
  tie_tails(edit room, pearl, lemon)
  expect play.hang_badge(edit room, Spot { ribbon: pearl, along: 6 }, "Mo", :brass)
  expect earned(edit room, 10) == [:mingle, :fly_brass]
}

// They lift 5.8 g at most, and their ribbons and the brass weigh 6 g.
test "Lemon and Sky on ten links each don't fly the brass, though it sinks slowly" {
  var room = midnight(has_vents: false)
  for ribbon in [lemon, sky] { shorten(edit room, ribbon, 10) }
  let_pass(edit room, 10)
  tie_tails(edit room, lemon, sky)
  expect play.hang_badge(edit room, Spot { ribbon: lemon, along: 10 }, "Mo", :brass)
  expect not earned(edit room, 60).has(:fly_brass)
  expect room.joint_at(room.tail_of(lemon)).seems_on_floor()
}

test "Lemon carries Lilac once that's spent" {
  var room = midnight()
  room.clock.doze()
  let_pass(edit room, 8)
  shorten(edit room, lemon, 5)
  shorten(edit room, lilac, 5)
  tie_tails(edit room, lilac, lemon)
  expect earned(edit room, 20).has(:carry_spent)
}

test "a feat that's interrupted has to last its whole time again" {
  var room = midnight()
  shorten(edit room, cherry, 8)
  let_pass(edit room, 15)
  var watcher = Watcher()
  expect watcher.watch(room, 1.0) == [] and watcher.watch(midnight(), 0.1) == []
  expect watcher.watch(room, 1.0) == []
  expect watcher.watch(room, 1.0) == [:set_free]
}

// The rest of these set up a feat in a small room, and then take away one thing that it needs.

// Pearl and Gold are tied at their tails, where a badge hangs.
fn pair_with_badge(lifts: (F64, F64), links: (Int, Int), stock: Stock) -> Room {
  var room = room_with([(lifts.0, links.0), (lifts.1, links.1)])
  tail = room.tail_of(0)
  expect play.hang_badge(edit room, tail, "Mo", stock)
  tie_tails(edit room, 0, 1)
  let_pass(edit room, 30)
  room
}

fn a_room_where(feat: Feat) -> Room {
  match feat {
    :weigh_down | :hover_badge => pair_with_badge((2.0, 0.5), (10, 50), :paper)
    :fly_brass => pair_with_badge((3.0, 3.0), (5, 5), :brass)
    else => pair_with_badge((3.0, -0.5), (5, 5), :paper)
  }
}

test "a feat of carrying doesn't count while the guest has hold of a ribbon" {
  feat = each(Feat.weigh_down, :hover_badge, :fly_brass, :carry_spent)
  var room = a_room_where(feat)
  expect is_going_on(feat, room)
  expect play.take_hold(edit room, Spot { ribbon: 0, along: 2 })
  expect not is_going_on(feat, room)
}

test "a balloon that's lifted to the ceiling by hand hasn't been snipped free" {
  var room = midnight()
  shorten(edit room, cherry, 28)
  expect play.take_hold(edit room, Spot { ribbon: cherry, along: 1 })
  play.lead(edit room, Vector { x: 600.0, y: 340.0 })
  expect earned(edit room, 6) == [] and posture_of(room, cherry) == :at_ceiling
  play.let_go(edit room)
  expect earned(edit room, 3) == []
}

test "untying frees a balloon as a cut does" {
  var room = room_with([(2.0, 10), (0.5, 50)])
  tie_tails(edit room, 0, 1)
  expect not earned(edit room, 20).has(:set_free)
  expect play.snip(edit room, Spot { ribbon: 0, along: 10 }) == :untied
  expect earned(edit room, 15) == [:set_free]
}

test "only Pearl or Lemon is fetched, and only by a load that's more than its own ribbon" {
  var room = room_with([(2.0, 10), (0.5, 50)])
  tie_tails(edit room, 0, 1)
  let_pass(edit room, 30)
  expect is_going_on(:weigh_down, room)
  match each(0..4) {
    0 => room.edit_balloons()[0].look = :sky
    1 => room.edit_balloons()[0].helium = helium_for(0.9)
    2 => room.edit_balloons()[0].body.velocity.y = 13.0
    else => expect play.snip(edit room, Spot { ribbon: 0, along: 10 }) == :untied
  }

  expect not is_going_on(:weigh_down, room)
}

test "a badge doesn't hover while it rises or falls, or if one of its balloons is at the ceiling" {
  var room = a_room_where(:hover_badge)
  joint = room.badges[0].joint
  match each(0..4) {
    0 => room.edit_joints()[joint].velocity.y = 16.0
    1 => room.edit_joints()[joint].velocity.y = -16.0
    2 => room.edit_joints()[joint].position.y = 19.0
    else => room.edit_balloons()[1].body.position.y = 390.0
  }

  expect not is_going_on(:hover_badge, room)
}

test "a lighter badge doesn't count as brass" {
  room = pair_with_badge((3.0, 3.0), (5, 5), each(Stock.paper, :card))
  expect is_flying(room, room.badges[0]) and not is_going_on(:fly_brass, room)
}

test "a balloon that drifts into the mirror ball doesn't hit it" {
  var room = room_with([])
  room.add_balloon(400.0, Arrival { look: :gold, lift: 3.0, links: 5, height: 200.0 })
  var touched = copy room
  play.bat(edit touched, 0, Vector { y: 50.0 })
  expect earned(edit room, 5) == [] and earned(edit touched, 5) == [:sparkle]
}

// Lemon has 0.3 g to spare with a card badge, and Pearl 0.1 g with two paper ones.
test "a balloon that's pulled down and drifts back up is neither fetched nor hovering its badge" {
  var room = midnight(has_vents: false)
  balloon = each(lemon, pearl)
  tail = room.tail_of(balloon)
  stocks: List<Stock> = if balloon == lemon { [:card] } else { [:paper, :paper] }
  for stock in stocks { expect play.hang_badge(edit room, tail, "Mo", stock) }
  expect play.take_hold(edit room, tail)
  play.lead(edit room, Vector { ..room.joint_at(tail).position, y: 60.0 })
  let_pass(edit room, 4)
  play.let_go(edit room)
  expect earned(edit room, 8) == [] and room.balloons[balloon].body.velocity.y > 0.0
}

test "one balloon doesn't fly the brass by being batted" {
  var room = room_with([(3.3, 3)])
  expect play.hang_badge(edit room, Spot { ribbon: 0, along: 3 }, "Mo", :brass)
  let_pass(edit room, 10)
  expect not earned_by_batting(edit room, 200.0, 4).has(:fly_brass)
}

test "a balloon that's snipped on the floor and then hoisted by another hasn't been snipped free" {
  var room = midnight()
  shorten(edit room, cherry, 20)
  tie(edit room, Spot { ribbon: cherry, along: 6 }, Spot { ribbon: lemon, along: 2 })
  expect earned(edit room, 20) == [] and posture_of(room, cherry) == :at_ceiling
}

// By the weights alone: with no tail below its badge, and too little lift for brass, the most that
// a lone balloon can be is weighed down.
test "however it's helped, a lone balloon earns only what its lift and its load allow" (seed: u32) {
  set_time_limit(120s)
  var dice = random.new(seed)
  (lift, links) = (F64(dice.below(44)) / 10.0 - 1.05, 2 + dice.below(24))
  var room = room_with([(lift, links)]), load = F64(links) * 0.1
  tail = room.tail_of(0)
  for _ in 0..dice.below(3) {
    stock = Stock.all[dice.below(3)]
    expect play.hang_badge(edit room, tail, "Mo", stock)
    load += stock.grams
  }

  var seen = earned_by_batting(edit room, dice.float() * 800.0 - 400.0, 1 + dice.below(8))
  expect play.take_hold(edit room, tail)
  play.lead(edit room, Vector { x: 300.0, y: dice.float() * 200.0 })
  let_pass(edit room, 4)
  play.let_go(edit room)
  seen.extend(earned(edit room, 6))
  expect seen.all(feat => feat == :sparkle or (feat == :weigh_down and load > lift))
}

test "no snip of ribbon that lies on the floor frees a balloon, whatever lifts it afterward" (
  seed: u32,
) {
  set_time_limit(120s)
  var dice = random.new(seed)
  hanging = 3 + dice.below(10)
  var room = room_with([(F64(hanging) * 0.1, 20), (3.3, 4)])
  shorten(edit room, 0, hanging + 1 + dice.below(5))
  tie(edit room, Spot { ribbon: 0, along: 1 + dice.below(hanging) }, Spot { ribbon: 1, along: 1 })
  expect not earned(edit room, 10).has(:set_free)
}

fn lone_balloon(arrival: Arrival, stocks: [Stock]) -> Room {
  var room = room_with([])
  room.add_balloon(300.0, arrival)
  tail = room.tail_of(0)
  for stock in stocks { expect play.hang_badge(edit room, tail, "Mo", stock) }
  room
}

// The motion is the judge here. An uncut twin, with the most lift that the balloon has at or after
// the cut, starts at the ceiling. If it stays there, nothing was holding the balloon down.
test "a lone balloon is snipped free of a load that held it down, and never of one that didn't" (
  seed: u32,
) {
  set_time_limit(120s)
  var dice = random.new(seed)
  links = if dice.below(3) == 0 { 31 + dice.below(5) } else { 3 + dice.below(28) }
  (tenths, stocks) = (dice.below(40), List.filled_by(dice.below(2), _ => Stock.all[dice.below(3)]))
  arrival = Arrival { look: :sky, lift: F64(tenths) / 10.0 + 0.05, links }
  var room = lone_balloon(Arrival { ..arrival, height: 40.0 + dice.float() * 260.0 }, stocks)
  play.bat(edit room, 0, Vector { y: dice.float() * 400.0 - 300.0 })
  motion.advance(edit room, dice.float() * 0.5)

  cut = Spot { ribbon: 0, along: 1 + dice.below(links - 1) }
  is_in_midair = posture_of(room, 0) == :hovering and not room.joint_at(cut).seems_on_floor()
  shorten(edit room, 0, cut.along)
  var most_lift = arrival.lift
  for _ in 0..dice.below(4) {
    is_fill = dice.below(3) > 0 and not room.balloons[0].is_tight()
    _ = helium.puff(edit room, 0, if is_fill { :fill } else { :let_out })
    most_lift = max(most_lift, room.balloons[0].lift())
  }

  var twin = lone_balloon(Arrival { ..arrival, lift: most_lift, height: ceiling }, stocks)
  let_pass(edit twin, 15)
  is_freed = earned(edit room, 20).has(:set_free)
  if posture_of(twin, 0) == :at_ceiling { expect not is_freed }

  // With half a gram to spare, it's up there in good time.
  can_rise = room.balloons[0].lift() > F64(cut.along) * 0.1 + 0.5
  if is_in_midair and can_rise and neck_height(twin, 0) < 318.0 { expect is_freed }
}

// Cherry's ribbon weighs 3.0 g. In two hours it leaks 0.8 g, which leaves it less lift than that.
test "a cut stops counting once fills would have taken the balloon up anyway, even after a reload" {
  (fills, counts) = each((2, true), (3, false))
  var room = midnight()
  shorten(edit room, cherry, 8)
  room = kept.room_in(kept.text_of(room)) else panic("a room that's been played is accepted")
  for _ in 0..fills { expect helium.puff(edit room, cherry, :fill) == :filled }
  room.edit_balloons()[cherry].age(2.0)
  expect earned(edit room, 15).has(:set_free) == counts and posture_of(room, cherry) == :at_ceiling
}

// The two ribbons weigh 2.0 g and the badge 1.2 g, which is more than either balloon could lift.
test "a cut in a bunch counts only if its balloons together couldn't lift their load" {
  (lift, counts) = each((1.5, true), (1.7, false))
  var room = pair_with_badge((lift, lift), (10, 10), :card)
  drop_from(edit room, 100.0)
  expect posture_of(room, 0) == :hovering
  shorten(edit room, 0, 5)
  expect earned(edit room, 15).has(:set_free) == counts and posture_of(room, 0) == :at_ceiling
}

// Sky's 35 links weigh 3.5 g, but the last two would be on the floor.
test "ribbon that would stay on the floor isn't keeping a balloon from the ceiling" {
  (lift, counts) = each((3.15, true), (3.4, false))
  var room = lone_balloon(Arrival { look: :sky, lift, links: 35, height: 200.0 }, [])
  shorten(edit room, 0, 10)
  expect earned(edit room, 15).has(:set_free) == counts and posture_of(room, 0) == :at_ceiling
}

test "batting a balloon of another bunch doesn't interrupt a feat" {
  var room = midnight()
  shorten(edit room, cherry, 8)
  let_pass(edit room, 15)
  expect earned_by_batting(edit room, -100.0, 5) == [:set_free]
}

// Two to four balloons are tied at random, with a load on the first one's end, and sometimes a tail
// below that. They lift within half a gram of all that's on them, and never exactly that.
fn a_close_thing(edit dice: random.Rng, feat: Feat) -> Room {
  links = List.filled_by(2 + dice.below(3), _ => 3 + dice.below(10))
  stock = if feat == :fly_brass { Stock.brass } else { Stock.card }
  lift = F64(links.sum()) * 0.1 + stock.grams + F64(dice.below(10)) * 0.1 - 0.45
  tail = dice.below(2) * (2 + dice.below(25))
  var balloons = links.map(count => (lift / F64(links.size), count))
  if feat == :carry_spent { balloons.push((-0.9, 3)) }
  balloons[0].1 += tail
  var room = room_with(balloons)
  end = Spot { ribbon: 0, along: links[0] }
  if tail > 0 { shorten(edit room, 0, end.along) }
  if feat != :carry_spent { expect play.hang_badge(edit room, end, "Mo", stock) }
  for ribbon in 1..room.tangle.ribbons.size {
    earlier = dice.below(min(ribbon, links.size))
    (from, along) = (room.tail_of(ribbon), links[earlier] - dice.below(3))
    tie(edit room, from, if ribbon < links.size { Spot { ribbon: earlier, along } } else { end })
  }

  room
}

// Holds the end of the first ribbon at some height until its bunch has settled, and lets it go.
fn drop_from(edit room: Room, height: F64) {
  expect play.take_hold(edit room, room.tail_of(0))
  play.lead(edit room, Vector { x: 400.0, y: height })
  let_pass(edit room, 10)
  play.let_go(edit room)
}

// The motion is the judge here. A bunch can keep its load up if it takes it off the floor unaided.
test "a load that's let go in midair earns its feat just if its bunch could have lifted it" (
  seed: u32,
) {
  set_time_limit(120s)
  var dice = random.new(seed)
  feat = each(Feat.fly_brass, :hover_badge, :carry_spent)
  var room = a_close_thing(edit dice, feat)
  var judged = copy room
  drop_from(edit judged, 0.0)
  let_pass(edit judged, 40)
  load = if feat == :carry_spent { judged.balloons.size - 1 } else { 0 }
  place = if feat == :carry_spent { Spot { ribbon: load, along: 0 } } else { room.tail_of(0) }
  height = judged.joint_at(place).position.y

  room.air.is_moving = dice.below(2) == 0
  drop_from(edit room, 150.0)
  seen = earned(edit room, 15)
  if height < 18.0 { expect not seen.has(feat) }
  if height > 60.0 and feat != :hover_badge { expect seen.has(feat) }
}

// Pearl's top is 66 cm above its neck. It's moored by the brass, and by nothing else.
test "a balloon that's moored at any height is fetched just if it's 50 cm below the ceiling" {
  links = each(20..=33)
  var room = room_with([(3.4, links)])
  expect play.hang_badge(edit room, room.tail_of(0), "Mo", :brass)
  expect earned(edit room, 15).has(:weigh_down) == (links * 10 + 66 <= 350)
}

test "a scrap is of neither party" {
  var room = midnight()
  tie_tails(edit room, lilac, sky)
  expect is_going_on(:mingle, room)
  burst(edit room, each(lilac, sky))
  expect earned(edit room, 1) == []
}

test "a scrap that hangs from a balloon isn't a spent balloon that's carried" {
  var room = pair_with_badge((4.0, -0.5), (2, 2), :paper)
  expect is_going_on(:carry_spent, room)
  burst(edit room, 1)
  expect earned(edit room, 20) == [] and neck_height(room, 1) > 200.0
}

test "a balloon that's snipped free or fetched earns nothing once it has burst" {
  var room = midnight()
  shorten(edit room, cherry, 8)
  expect play.hang_badge(edit room, room.tail_of(lemon), "Mo", :brass)
  let_pass(edit room, 15)
  var whole = copy room
  for balloon in [cherry, lemon] { burst(edit room, balloon) }
  expect earned(edit whole, 4) == [:set_free, :weigh_down] and earned(edit room, 4) == []
}

// Its neck is in front of the mirror ball, so its scrap is too.
test "a balloon that bursts just after a bat doesn't hit the mirror ball" {
  var room = room_with([])
  room.add_balloon(400.0, Arrival { look: :gold, lift: 3.8, links: 5 })
  play.bat(edit room, 0, Vector { y: 50.0 })
  var whole = copy room
  burst(edit room, 0)
  expect earned(edit whole, 1) == [:sparkle] and earned(edit room, 1) == []
}

// With the brass and seven links of ribbon, the scrap would make 7.7 g.
test "a scrap counts against the balloons that would fly the brass" {
  (lift, can_fly) = each((3.7, false), (4.0, true))
  var room = room_with([(lift, 3), (lift, 3), (1.0, 1)])
  expect play.hang_badge(edit room, room.tail_of(0), "Mo", :brass)
  for ribbon in [1, 2] { tie_tails(edit room, ribbon, 0) }
  burst(edit room, 2)
  drop_from(edit room, 150.0)
  expect earned(edit room, 15).has(:fly_brass) == can_fly
}

test "they're all kept up only at six, and only if every one is whole and has lift" {
  var room = room_with([(0.01, 5), (3.8, 5)])
  flaw = each(0..4)
  if flaw == 1 { room.edit_balloons()[0].helium = helium_for(0.0) }
  if flaw == 2 { burst(edit room, 1) }
  _ = room.clock.tick(if flaw == 3 { 1439.0 } else { 1440.0 })
  expect is_going_on(:keep_all_up, room) == (flaw == 0)
}
