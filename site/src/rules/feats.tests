// Each feat is done here in the room that the page starts with, to show that it can be.
import ./aftermath
import ./helpers { let_pass, tie, tie_tails }
import ./motion
import ./play
import ./tangle { Spot }
import ./vector { Vector }

const pearl = 1
const lilac = 5
const cherry = 6
const sky = 8
const lemon = 9

fn midnight() -> Room { aftermath.room_of_width(1000.0) }

// The feats that are recognized while some seconds pass, in the order of the card.
fn earned(edit room: Room, seconds: Int) -> List<Feat> {
  var watcher = Watcher(), seen = List<Feat>()
  for _ in 0..seconds * 10 {
    motion.advance(edit room, 0.1)
    seen.extend(watcher.watch(room, 0.1))
  }

  Feat.all.filter(feat => seen.has(feat))
}

fn shorten(edit room: Room, ribbon: Int, links: Int) {
  expect play.snip(edit room, Spot { ribbon, along: links }) is :cut(_, _)
}

test "dozing through the night earns nothing but the dawn" {
  var room = aftermath.room_of_width(each(330.0, 1000.0))
  for _ in 0..5 {
    room.clock.doze()
    expect earned(edit room, 12) == []
  }

  room.clock.doze()
  expect earned(edit room, 6) == [:see_dawn]
}

test "one good tap takes Cherry up to the mirror ball" {
  var room = midnight()
  below = room.balloons[cherry].body.position + Vector { x: 4.0, y: -15.0 }
  play.tap(edit room, cherry, below)
  expect earned(edit room, 5) == [:sparkle]
}

test "a snip frees a balloon only if it was being held down" {
  var room = midnight()
  shorten(edit room, lemon, 5)
  shorten(edit room, cherry, 25)
  expect earned(edit room, 8) == []
  shorten(edit room, cherry, 8)
  expect earned(edit room, 15) == [:set_free]
}

test "Lemon is weighed down by brass, which then isn't flying, and not by paper" {
  var room = midnight()
  expect play.hang_badge(edit room, Spot { ribbon: lemon, along: 1 }, "Mo", :paper)
  expect earned(edit room, 10) == []
  expect play.hang_badge(edit room, Spot { ribbon: lemon, along: 1 }, "Mo", :brass)
  expect earned(edit room, 10) == [:weigh_down]
}

test "the parties mix only when there's a balloon of each in a bunch" {
  var room = midnight()
  tie_tails(edit room, cherry, sky)
  expect earned(edit room, 1) == []
  tie_tails(edit room, lilac, sky)
  expect earned(edit room, 1) == [:mingle]
}

test "a badge hovers once it has a tail" {
  var room = midnight()
  shorten(edit room, sky, 10)
  expect play.hang_badge(edit room, Spot { ribbon: sky, along: 10 }, "Mo", :paper)
  expect earned(edit room, 12) == [:set_free]
  tie(edit room, Spot { ribbon: 12, along: 0 }, Spot { ribbon: sky, along: 10 })
  expect earned(edit room, 25).has(:hover_badge)
}

test "Pearl and Lemon fly the brass between them, on short ribbons" {
  var room = midnight()
  for ribbon in [pearl, lemon] { shorten(edit room, ribbon, 6) }
  tie_tails(edit room, pearl, lemon)
  expect play.hang_badge(edit room, Spot { ribbon: pearl, along: 6 }, "Mo", :brass)
  expect earned(edit room, 10) == [:mingle, :fly_brass]
}

test "Lemon carries Lilac once that's spent" {
  var room = midnight()
  room.clock.doze()
  let_pass(edit room, 8)
  shorten(edit room, lemon, 5)
  shorten(edit room, lilac, 5)
  tie_tails(edit room, lilac, lemon)
  expect earned(edit room, 20).has(:carry_spent)
}

test "a feat that's interrupted has to last its whole time again" {
  var room = midnight()
  shorten(edit room, cherry, 8)
  let_pass(edit room, 15)
  var watcher = Watcher()
  expect watcher.watch(room, 1.0) == [] and watcher.watch(midnight(), 0.1) == []
  expect watcher.watch(room, 1.0) == []
  expect watcher.watch(room, 1.0) == [:set_free]
}
