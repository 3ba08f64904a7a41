// The things to try that are listed on the dance card, and how each is recognized.
import json { Json }
import ./badge { Badge }
import ./balloon { Balloon, Party }
import ./freeing { is_set_free }
import ./loads { link_weight }
import ./readings { balloons_with, clearance_of, height_of, posture_of }
import ./room { Room, ceiling }
import ./strength { can_keep_up }

// A feat has to last for its `seconds`, so that passing through it by chance doesn't count.
pub table Feat | label: Str              | tip: Str                                        | seconds: F64 {
  sparkle      | "Hit the mirror ball"   | "Bat a balloon into it, from underneath."       | 0.0
  set_free     | "Snip one free"         | "Cut a hovering balloon’s ribbon above the floor, and let it reach the ceiling." | 1.5
  weigh_down   | "Fetch Pearl or Lemon"  | "Weigh one down with a badge or more ribbon, until its load reaches the floor and its top is at least 50\u{a0}cm below the ceiling." | 3.0
  mingle       | "Mix the two parties"   | "Tie a wedding balloon to a birthday one."      | 0.0
  hover_badge  | "Hover a badge"         | "Keep one of your own in midair, clear of the ceiling. It needs a tail that trails on the floor." | 4.0
  fly_brass    | "Fly a brass badge"     | "No one balloon can. Tie several together, on short ribbons." | 3.0
  carry_spent  | "Carry a spent balloon" | "Tie one that can’t fly any more to some that can." | 3.0
  bring_back   | "Bring one back"        | "Fill a spent balloon until it has lift again." | 0.0
  see_dawn     | "Stay until dawn"       | "You can doze, if you like."                    | 0.0
  keep_all_up  | "Keep them all up"      | "Reach six with every balloon whole, and some lift in each. There’s little helium to spare." | 0.0
}

pub Feat is Json

// In centimeters.
const lowest_flight = 20.0
const shortest_fetch = 50.0

// For how many seconds each feat has been going on.
pub type Watcher { streaks: Map<Feat, F64> = Map() }

pub fn Watcher.new() -> Watcher { Watcher {} }

// Returns the feats that have now lasted long enough.
pub fn Watcher.watch(edit self, room: Room, seconds: F64) -> List<Feat> {
  claim never panics

  for feat in Feat.all {
    if is_going_on(feat, room) {
      @streaks.get_or_insert(feat, 0.0) += seconds
    } else {
      _ = @streaks.swap_remove(feat)
    }
  }

  @streaks.keys().filter(feat => @streaks.get(feat) is some(streak) and streak >= feat.seconds)
}

fn is_going_on(feat: Feat, room: Room) -> Bool {
  // A balloon that's been fetched has its top at least 50 cm below the ceiling, which is 4 m up.
  claim if feat == :weigh_down and result {
    any balloon in room.balloons {
      balloon.look is :pearl | :lemon
        and not balloon.is_burst()
        and balloon.body.position.y + balloon.radius() <= 350.0
    }
  }

  claim if feat == :keep_all_up {
    result
      == (room.clock.minutes >= 360.0
        and every balloon in room.balloons { not balloon.is_burst() and balloon.lift() > 0.0 })
  }

  balloons = List.filled_by(room.balloons.size, number => number)
  match feat {
    :sparkle => room.seconds_since_sparkle < 1.0
    :set_free => balloons.any(it => is_set_free(room, it) and is_unaided(room, it))
    :weigh_down => balloons.any(it => is_weighed_down(room, it) and is_unaided(room, it))
    :mingle => balloons.any(it => is_mingling(room, it))
    :hover_badge => room.badges.any(it => is_hovering(room, it))
    :fly_brass => room.badges.any(it => it.stock == :brass and is_flying(room, it))
    :carry_spent => balloons.any(it => is_carried(room, it) and is_unaided(room, it))
    :see_dawn => room.clock.is_morning()
    :keep_all_up => room.clock.is_morning() and room.balloons.all(it => it.lift() > 0.0)

    // The puff itself earns this, since its lift may be gone again before anyone looks.
    :bring_back => false
  }
}

// Nothing is in hand, and no balloon in this ribbon's bunch has just been batted.
fn is_unaided(room: Room, ribbon: Int) -> Bool {
  require 0 <= ribbon < room.tangle.ribbons.size
  claim never panics

  room.hand == :empty
    and balloons_with(room, ribbon).all(number => room.balloons[number].seconds_since_bat > 1.0)
}

// A bunch that's clear of the floor can't settle, so it's on its way up or down, however slowly.
fn reaches_floor(room: Room, ribbon: Int) -> Bool {
  require 0 <= ribbon < room.tangle.ribbons.size
  claim never panics

  for number in room.tangle.bunch_of(ribbon) {
    for joint in room.tangle.ribbons[number].joints {
      if room.joints[joint].seems_on_floor() { return true }
    }
  }

  false
}

// It could lift its own ribbon, so only something more can be keeping it down.
fn is_weighed_down(room: Room, number: Int) -> Bool {
  balloon = room.balloons[number]
  ribbon = room.tangle.ribbons[number]
  balloon.look is :pearl | :lemon
    and balloon.lift() > F64(ribbon.links()) * link_weight
    and posture_of(room, number) == :hovering
    and balloon.body.position.y + balloon.radius() <= ceiling - shortest_fetch
    and balloon.body.velocity.y < 12.0
    and (room.tangle.bunch_of(number).size > 1 or room.badges.any(it => ribbon.ends_at(it.joint)))
    and reaches_floor(room, number)
}

fn is_carried(room: Room, number: Int) -> Bool {
  lowest = height_of(room, number) - clearance_of(room.balloons[number])
  posture_of(room, number) == :carried and can_keep_up(room, room.neck_of(number), lowest)
}

fn is_mingling(room: Room, number: Int) -> Bool {
  require 0 <= number < room.balloons.size
  claim never panics

  is_from(room.balloons[number], :wedding)
    and balloons_with(room, number).any(other => is_from(room.balloons[other], :birthday))
}

// A scrap counts for neither party.
fn is_from(balloon: Balloon, party: Party) -> Bool {
  balloon.look.party == party and not balloon.is_burst()
}

// A ribbon that this badge hangs from.
fn ribbon_of(room: Room, badge: Badge) -> Int {
  proved require room.badges.has(badge)
  claim never panics

  (room.tangle.end_at(badge.joint) else panic("a badge is always on an end")).ribbon
}

fn is_flying(room: Room, badge: Badge) -> Bool {
  proved require room.badges.has(badge)

  joint = room.joints[badge.joint]
  joint.position.y > lowest_flight
    and joint.velocity.y > -15.0
    and is_unaided(room, ribbon_of(room, badge))
    and can_keep_up(room, badge.joint, lowest_flight)
}

fn is_hovering(room: Room, badge: Badge) -> Bool {
  proved require room.badges.has(badge)
  claim never panics

  ribbon = ribbon_of(room, badge)
  not badge.was_left_behind
    and is_flying(room, badge)
    and room.joints[badge.joint].velocity.y < 15.0
    and reaches_floor(room, ribbon)
    and balloons_with(room, ribbon).all(number => posture_of(room, number) != :at_ceiling)
}
