import test_tabs { BoundingBox, BrowserTab, css, wait }
import ../aim
import ../helpers {
  below, click_at, heading, middle_of, open_still_room, place_drawn, point, translation,
}
import ../rules/helpers as rule_helpers
import ../rules/vector { Vector }

with test_tabs

// The top and the bottom of a shape as it's drawn, in centimeters above the floor.
fn heights(tab: BrowserTab, shape: BoundingBox) -> (F64, F64) {
  stage = tab.bounding_box(css("#room"))
  scale = picture.height / stage.height
  top = picture.floor_line - (shape.y - stage.y) * scale
  (top, top - shape.height * scale)
}

// Lemon is the tenth balloon. Its neck is at 335 cm, and its 18 links all hang.
test "a ribbon is drawn from its balloon's neck, at its length and in its color" {
  tab = open_still_room()
  (top, bottom) = heights(tab, tab.bounding_boxes(css(".ribbon"))[9])
  expect top.is_near(335.0, 3.0) and (top - bottom).is_near(180.0, 3.0)
  expect tab.count(css(".ribbon[fill='#f7d832']")) == 1
}

test "a cut is drawn as two pieces of one color, and the offcut falls to the floor" {
  tab = open_still_room()
  tab.click("Snip")
  click_at(tab, below(tab, "Lemon", 265.0))
  wait(8s)
  pieces = tab.bounding_boxes(css(".ribbon[fill='#f7d832']"))
  expect pieces.size == 2
  (top, bottom) = heights(tab, pieces[0])
  (offcut_top, _) = heights(tab, pieces[1])
  expect (top - bottom).is_near(70.0, 3.0) and offcut_top < 20.0
}

// With 6 g of helium a balloon's radius is 27 cm, and its area is in proportion to its helium.
test "a balloon is drawn leaning away from its neck, and smaller as it empties" {
  var room = rule_helpers.room_with([(3.0, 20)])
  room.edit_balloons()[0].body.position = Vector { x: 330.0, y: 230.0 }
  room.edit_joints()[0].position = Vector { x: 300.0, y: 200.0 }
  expect placement(room, 0) == "translate(330 180) rotate(45) scale(0.27)"
  room.edit_balloons()[0].helium = 1.5
  expect placement(room, 0).ends_with("scale(0.135)")
}

// After an hour Lilac is on the floor, where it's drawn 11 cm toward the back. Its radius is 19 cm.
test "a balloon on the floor is pointed at, labeled and tapped where it's drawn" {
  set_time_limit(120s)
  tab = open_still_room()

  // It has a label only while it carries something, so that's looked at on its way down.
  tab.click("Show loads")
  tab.click("Doze an hour")
  wait(3500ms)
  sinking = middle_of(tab, "Lilac")
  expect sinking.y < 50.0 and tab.count(css(".load")) == 12
  expect place_drawn(tab, ".load:nth-child(6 of .load)").distance_to(sinking) < 1.0

  wait(5700ms)
  lilac = middle_of(tab, "Lilac")
  point(tab, lilac + Vector { y: 14.0 })
  expect heading(tab).starts_with("Lilac ")

  // A tap that's level with its middle sends it up as well as aside.
  click_at(tab, lilac - Vector { x: 14.0 })
  wait(300ms)
  expect middle_of(tab, "Lilac").y > lilac.y + 30.0
}

test "however low a balloon is, a touch finds it inside its drawing, and not well outside" (
  lift: u8,
  depth: i8,
  angle: u8,
) {
  var room = rule_helpers.room_with([(F64(lift) / 200.0 - 0.5, 20)])
  room.edit_joints()[0].depth = F64(depth) / 9.0
  middle = translation(placement(room, 0))
  rim = Vector { x: F64(angle).cos(), y: F64(angle).sin() } * room.balloons[0].radius()

  // Straight down, the drawing runs on to the balloon's neck.
  is_by_the_neck = F64(angle).sin() > 0.95
  (inside, outside) = (middle + rim * 0.95, middle + rim * if is_by_the_neck { 1.45 } else { 1.2 })
  expect aim.balloon_at(room, inside, _ => true) == 0
    and aim.balloon_at(room, outside, _ => true) is none
  expect aim.balloons_along(room, outside, inside) == [0]
  expect aim.balloons_along(room, outside, middle + rim * 3.0) == []
}
