import test_tabs { BrowserTab, css, wait }
import ./helpers {
  are_in_sight, are_in_the_room, below, click_at, doze, figures, give_puff, hang_on_sky, lift,
  middle_of, names, open_page, open_still_room, point, press_all, ribbons, score, snip_sky, tank,
  time,
}
import ./rules/helpers as rule_helpers { room_before_the_tank }

with test_tabs

fn notices(tab: BrowserTab) -> Text { tab.texts(css(".toast")).join(" ") }

// Sky has lost 0.96 g of its 2.5 g by two o'clock.
test "the next visit carries on the same night, an hour later or on a phone" {
  set_time_limit(120s)
  tab = open_still_room()
  expect notices(tab) == ""
  snip_sky(tab)
  doze(tab, 2)
  hang_on_sky(tab, "Zoë <3")
  tab.click("Show loads")
  sky = middle_of(tab, "Sky")
  tab.reload()
  expect notices(tab).contains("The night goes on.") and time(tab) == "2:00 a.m."
  expect ribbons(tab) == 13 and names(tab) == ["Ines", "Otto", "Zoë <3"]
  expect middle_of(tab, "Sky").distance_to(sky) < 1.0
  expect tab.is_disabled("Undo") and tab.is_disabled("Redo")
  expect tab.texts(css("[aria-pressed=true]")) == ["Vents", "Sound", "Bat"]
  point(tab, sky)
  expect figures(tab)[0] == "1.5 g" and figures(tab)[3] == "10 of 10"

  // It's left as soon as the minute has changed.
  while time(tab) == "2:00 a.m." { wait(100ms) }
  tab.close()
  wait(1h)
  phone = open_page(360, 740, frame_rate: 10)
  expect time(phone) == "2:01 a.m." and phone.count(css(".balloon")) == 12 and ribbons(phone) == 13
  expect are_in_the_room(phone, ".balloon, .ribbon, .name-badge")
  expect are_in_sight(phone, "header button", 360.0, 740.0)
  phone.click("Start over")
  phone.reload()
  expect time(phone) == "12:00 a.m." and phone.count(css(".balloon")) == 8 and ribbons(phone) == 8
}

// A tab that crashes has no chance to save, so this reads what's there without closing it.
fn kept_room(tab: BrowserTab) -> Room {
  kept.room_in(tab.stored(:local, "room") else "") else panic("no room is kept")
}

test "each snip, badge, Undo, Redo, puff, knot, doze and fresh start is kept at once" {
  tab = open_still_room()
  for (keys, expected) in [
    ("3 enter", (13, 2)), ("4 enter", (13, 3)), ("ctrl+z", (13, 2)), ("ctrl+shift+z", (13, 3)),
  ] {
    press_all(tab, keys)
    expect (kept_room(tab).tangle.ribbons.size, kept_room(tab).badges.size) == expected
  }

  press_all(tab, "5 enter")
  expect kept_room(tab).tank_grams() == 11.5
  press_all(tab, "2 enter right right enter")
  expect kept_room(tab).hand is :tying(_, _)
  press_all(tab, "d")
  expect kept_room(tab).clock.is_dozing()
  tab.click("Start over")
  expect kept_room(tab).tangle.ribbons.size == 12 and not kept_room(tab).clock.is_dozing()
}

test "what's kept is never two seconds behind the room" {
  tab = open_still_room()
  for seconds in 2..=6 {
    wait(1s)
    expect kept_room(tab).clock.minutes * 4.0 > F64(seconds - 2)
  }
}

test "a reload drops a ribbon in hand, and finishes a knot and a doze" {
  tab = open_still_room()
  press_all(tab, "space")
  expect tab.count(css(".grip")) == 1
  tab.reload()
  expect tab.count(css(".grip")) == 0
  press_all(tab, "d 2 enter right right enter")
  tab.reload()
  wait(6s)
  expect tab.count(css(".knot")) == 2 and time(tab) == "1:00 a.m."
}

test "two tabs each play their own room, and the next visit gets the one that was played last" {
  set_time_limit(120s)
  (first, second) = (open_still_room(), open_still_room())
  snip_sky(first)
  hang_on_sky(second, "Mo")
  wait(2s)
  expect (ribbons(first), names(first).size) == (13, 2)
  expect (ribbons(second), names(second).size) == (12, 3)

  // A bat counts as play. Pointing, waiting, hiding and closing don't.
  is_batted = each(false, true)
  first.click("Bat")
  if is_batted { click_at(first, middle_of(first, "Sage")) }
  (last, other) = if is_batted { (first, second) } else { (second, first) }
  wait(2s)
  last.close()
  point(other, below(other, "Lime", 50.0))
  wait(2s)
  other.hide()
  other.close()
  next = open_page(frame_rate: 10)
  expect (ribbons(next), names(next).size) == if is_batted { (13, 2) } else { (12, 3) }
}

test "a tab that's only been opened doesn't displace the one that was played" {
  set_time_limit(120s)
  played = open_still_room()
  snip_sky(played)
  played.hide()
  opened = open_page(360, 740, frame_rate: 10)
  wait(2s)
  opened.hide()
  played.show()
  wait(8s)
  left_at = time(played)
  played.close()
  opened.close()
  expect left_at == "12:02 a.m." and time(open_page(frame_rate: 10)) == left_at
}

// A browser has no lock on its storage, so another tab's refresh can land just after a snip.
test "a snip that another tab writes over is put back" {
  tab = open_still_room()
  before = tab.stored(:local, "room")
  snip_sky(tab)
  tab.store(:local, "room", before)
  tab.reload()
  expect ribbons(tab) == 13
}

// The first ribbon is Sage's, which begins at point 0, and Otto's is the last badge.
fn damaged(text: Str, how: Int) -> Text {
  match how {
    0 => text.first_bytes(text.size / 2)
    1 => text.replace(`"joints":[0,1,2,`, `"joints":[0,1,9999,`)
    else => text.replace(`"badges":[`, `"badges":[{"name":"Mo","stock":"card","joint":0},`)
  }
}

test "a kept room that's damaged gives way to midnight, and the dance card and the switch are kept" {
  set_time_limit(120s)
  tab = open_still_room()
  press_all(tab, "2 enter left enter d")
  wait(6s)
  tab.click("Sound")
  whole = tab.stored(:local, "room") else ""
  for how in 0..3 {
    expect damaged(whole, how) != whole
    tab.store(:local, "room", damaged(whole, how))
    tab.reload()
    expect time(tab) == "12:00 a.m." and tab.count(css(".knot")) == 1
    expect notices(tab).contains("The last night couldn’t be brought back")
    expect tab.texts(css("li.done")) == ["Mix the two parties (done)"]
    expect tab.attribute("Sound", "aria-pressed") == "false"
  }

  // The fresh room has taken the damaged one's place.
  tab.reload()
  expect notices(tab).contains("The night goes on.")
}

test "what the page saved before it kept rooms still opens" {
  tab = open_page(stored: [("dance-card", `{"done":["sparkle","fly_brass"]}`), ("sound", "false")])
  expect tab.count(css("li.done")) == 2 and tab.attribute("Sound", "aria-pressed") == "false"
  expect time(tab) == "12:00 a.m." and notices(tab) == ""
}

test "a night that was kept before there was a tank goes on with a full one, and with its feat" {
  tab = open_page(stored: [("room", room_before_the_tank), ("dance-card", `{"done":["set_free"]}`)])
  tab.click("Helium")
  expect time(tab) == "2:00 a.m." and ribbons(tab) == 13 and tank(tab) == "12.0 g"
  expect score(tab) == ["1 of 10"]
}

// That room, with a tank, and with some lift in each balloon.
fn with_helium(puffs: Int, first_lift: F64, other_lifts: F64) -> Text {
  var text = ""
  for i, part in room_before_the_tank.split_text(`"helium":`).list() {
    lift = if i == 1 { first_lift } else { other_lifts }
    text.add(if i == 0 { part } else { `"helium":` + "{lift + 3.0},{part.cut(',').1 else ""}" })
  }

  text.replace(`"badges":`, `"puffs_left":` + "{puffs}," + `"badges":`)
}

test "a kept room with too much helium gives way to midnight" {
  set_time_limit(120s)
  for (text, is_allowed) in [
    (with_helium(24, 3.9, 1.0), true),
    (with_helium(26, 1.0, 1.0), false),
    (with_helium(24, 5.0, 1.0), false),
    (with_helium(24, 3.9, 3.9), false),
  ] {
    tab = open_page(stored: [("room", text)])
    expect time(tab) == if is_allowed { "2:00 a.m." } else { "12:00 a.m." }
    expect notices(tab).contains("The last night couldn’t be brought back") != is_allowed
    tab.close()
  }
}

test "the page opens and plays with rubbish under every key, or with no room to store anything" {
  set_time_limit(120s)
  rubbish: Text = each("", "null", `{"done":[7],"width":1e999}`)
  keys: List<Text> = ["room", "last-played-in", "dance-card", "sound"]
  stored = keys.map(name => (name, rubbish))
  tab = open_page(stored: stored, is_storage_full: rubbish == "null", frame_rate: 10)
  press_all(tab, "3 enter 4 enter ctrl+z")
  wait(4s)
  expect ribbons(tab) == 13 and time(tab) == "12:01 a.m." and tab.is_enabled("Redo")
}

test "once the browser stores no more, play goes on unwarned, and a reload gets what it last took" {
  tab = open_still_room()
  give_puff(tab, "Fill", "Cherry")
  tab.set_storage_full(true)
  give_puff(tab, "Fill", "Cherry", times: 2)
  expect lift(tab) == "Can lift 3.1 g" and tank(tab) == "10.5 g" and notices(tab) == ""
  tab.reload()
  tab.click("Helium")
  expect notices(tab).contains("Welcome back. The night goes on.")
  expect lift(tab) == "Can lift 2.1 g" and tank(tab) == "11.5 g"
}
