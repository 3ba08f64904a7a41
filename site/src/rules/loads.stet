// The two ways in which ribbon acts on anything: it weighs, and it pulls. Forces are given as the
// grams that they'd hold up.
import ./joint { Joint }
import ./tangle { Ribbon }
import ./vector { Vector }

part proofs/loads

// A meter of ribbon weighs a gram, so a balloon hovers a meter up for each gram of its lift.
pub const link_length = 10.0
pub const link_weight = 0.1

// Ribbon barely stretches. These are as high as they can be for the length of a step of motion.
const grams_per_stretch = 24.0
const stretch_damping = 0.02

// The part of a link's weight that hangs from one of its ends, given the height of each. A link is
// limp, so if one end is on the floor and the other is 3 cm up, then 3 cm hang and the rest lies.
pub fn weight_on_end(height: F64, other_height: F64) -> F64 {
  claim if height <= 0.0 { result == 0.0 }
  claim if 0.0 <= height <= 1e4 and 0.0 <= other_height <= 1e4 { 0.0 <= result <= 0.1001 }

  if height <= 0.0 { return 0.0 }
  link_weight * height / max(link_length, height + other_height)
}

// A link that's clear of the floor weighs its whole 0.1 g, and one that reaches down to the floor
// weighs only as much as hangs.
pub proof fn a_link_weighs_what_hangs(a: F64, b: F64) {
  require 0.0 <= a <= 1e4, 0.0 <= b <= 1e4

  spec weight = weight_on_end(a, b) + weight_on_end(b, a)
  claim if a + b >= 10.0 { (weight - 0.1).abs() <= 1e-9 }
  claim if b == 0.0 and a <= 10.0 { (weight - a * 0.01).abs() <= 1e-9 }
  claim if a + b <= 10.0 { (weight - (a + b) * 0.01).abs() <= 1e-9 }

  // Its ends share that in proportion to their heights.
  claim (weight_on_end(a, b) * b - weight_on_end(b, a) * a).abs() <= 1e-9
}

// The numbers of the joints at a link's two ends.
pub spec data Link { head: Int, tail: Int }

spec fn links_along(ribbon: Ribbon) -> [Link] {
  range_list(0, ribbon.joints.size - 1)
    .map(along => Link { head: ribbon.joints[along], tail: ribbon.joints[along + 1] })
}

pub spec fn links_of(ribbons: [Ribbon]) -> [Link] { ribbons.flat_map(links_along) }

// A spec has to cover numbers that aren't any joint's, though no ribbon in a room has one.
pub spec fn joint_numbered(number: Int, joints: [Joint]) -> Joint {
  joints.get(number) else Joint { position: Vector {} }
}

pub spec fn height(joint: Int, joints: [Joint]) -> F64 { joint_numbered(joint, joints).position.y }

// A joint bears its own end of each link that ends at it, and nothing of any other link.
pub spec fn weight_at(joint: Int, joints: [Joint], links: [Link]) -> F64 {
  Link { head, tail } = links.last() else return 0.0
  others = weight_at(joint, joints, links[..links.size - 1])
  if joint != head and joint != tail { return others }
  others
    + weight_on_end(height(joint, joints), height(if joint == head { tail } else { head }, joints))
}

// Proofs can add up whole numbers exactly.
spec fn micrograms(grams: F64) -> Int {
  opaque

  claim if 0.0 <= grams <= 1e5 { (F64(result) - grams * 1e6).abs() <= 0.501 }
  claim 0 <= result <= 100_000_000_000

  (grams * 1e6).round().to_int_clamped(0, 100_000_000_000)
}

// A centimeter of ribbon weighs 0.01 g, and a link hangs as far as it must to reach both its ends.
spec fn hanging_grams(link: Link, joints: [Joint]) -> F64 {
  0.01 * min(10.0, height(link.head, joints) + height(link.tail, joints))
}

// These limits are far beyond any room, which is 400 cm high and has 281 links at most.
spec fn is_room_sized(joints: [Joint], links: [Link]) -> Bool {
  links.size <= 10_000 and every joint in joints { 0.0 <= joint.position.y <= 1e4 }
}

// The weight of ribbon that hangs from each joint.
pub fn weights(joints: [Joint], ribbons: [Ribbon]) -> List<F64> {
  spec links = links_of(ribbons)
  proved require every ribbon in ribbons {
    every joint in ribbon.joints { 0 <= joint < joints.size }
  }

  claim result.size == joints.size

  // Only ribbon that's off the floor weighs on anything.
  claim every i in 0..joints.size {
    if joints[i].position.y <= 0.0 { result[i] == 0.0 }
  }

  claim every i in 0..joints.size { identical(result[i], weight_at(i, joints, links)) }

  // Between them the joints bear all the ribbon that hangs, and no more, to 3 micrograms a link.
  claim if is_room_sized(joints, links) {
    (result.sum(micrograms) - links.sum(link => micrograms(hanging_grams(link, joints)))).abs()
      <= 3 * links.size
  } by {
    the_joints_bear_what_hangs(joints, links)
  }

  var grams = List.filled(joints.size, 0.0)
  for number, ribbon in ribbons {
    for along in 0..ribbon.links() {
      invariant every i in 0..joints.size {
        identical(
          grams[i],
          weight_at(i, joints, links_of(ribbons[..number]) + links_along(ribbon)[..along]),
        )
      }

      (a, b) = (ribbon.joints[along], ribbon.joints[along + 1])
      grams[a] += weight_on_end(joints[a].position.y, joints[b].position.y)
      grams[b] += weight_on_end(joints[b].position.y, joints[a].position.y)
    }
  }

  grams
}

spec fn lies_on_floor(link: Link, joints: [Joint]) -> Bool {
  height(link.head, joints) <= 0.0 and height(link.tail, joints) <= 0.0
}

// A joint in the air would bear just the same if every link that lies on the floor were taken away.
pub proof fn lying_links_weigh_on_nothing(joint: Int, joints: [Joint], links: [Link]) {
  require height(joint, joints) > 0.0
  claim identical(
    weight_at(joint, joints, links),
    weight_at(joint, joints, links.filter(link => not lies_on_floor(link, joints))),
  )

  if links.size > 0 {
    lying_links_weigh_on_nothing(joint, joints, links[..links.size - 1])
  }
}

spec fn is_slack(a: Joint, b: Joint) -> Bool { a.position.distance_to(b.position) <= 10.0 }

// How hard the link between two joints draws them together.
pub fn tension(a: Joint, b: Joint) -> F64 {
  claim if is_slack(a, b) { result == 0.0 }

  // A ribbon can't push.
  claim not (result < 0.0)

  span = b.position - a.position
  length = span.length()
  if length <= link_length { return 0.0 }
  parting_speed = (b.velocity - a.velocity).dot(span) / length
  max(0.0, grams_per_stretch * (length - link_length) + stretch_damping * parting_speed)
}

// The pull of a link on its first end.
spec fn pull_of(a: Joint, b: Joint) -> Vector {
  (b.position - a.position).with_length(tension(a, b))
}

spec fn is_within_reach(joint: Joint) -> Bool {
  joint.position.x.abs() <= 1e4
    and joint.position.y.abs() <= 1e4
    and joint.velocity.x.abs() <= 1e4
    and joint.velocity.y.abs() <= 1e4
}

// A taut link pulls straight toward its other end, with 24 g for each centimeter that it's
// stretched, and 0.02 g for each centimeter a second at which its ends are parting.
pub proof fn a_taut_link_pulls(a: Joint, b: Joint) {
  require is_within_reach(a), is_within_reach(b), not is_slack(a, b)

  spec span = b.position - a.position
  spec length = span.length()
  spec parting =
    ((b.velocity.x - a.velocity.x) * span.x + (b.velocity.y - a.velocity.y) * span.y) / length
  spec grams = max(0.0, 24.0 * (length - 10.0) + 0.02 * parting)
  claim (tension(a, b) - grams).abs() <= 1e-6
  claim (pull_of(a, b).x - grams * span.x / length).abs() <= 1e-5
  claim (pull_of(a, b).y - grams * span.y / length).abs() <= 1e-5

  // So one that's held stretched always pulls.
  claim if a.velocity == Vector {} and b.velocity == Vector {} { tension(a, b) > 0.0 }
}

// A joint is pulled by each taut link that ends at it, and by no other. A link's two ends get the
// same pull, in opposite directions.
pub spec fn pull_at(joint: Int, joints: [Joint], links: [Link]) -> Vector {
  Link { head, tail } = links.last() else return Vector {}
  others = pull_at(joint, joints, links[..links.size - 1])
  (a, b) = (joint_numbered(head, joints), joint_numbered(tail, joints))
  if is_slack(a, b) or not (tension(a, b) > 0.0) { return others }
  if joint == head {
    others + pull_of(a, b)
  } else if joint == tail {
    others - pull_of(a, b)
  } else {
    others
  }
}

pub spec fn is_taut_at(joint: Int, link: Link, joints: [Joint]) -> Bool {
  (link.head == joint or link.tail == joint)
    and not is_slack(joint_numbered(link.head, joints), joint_numbered(link.tail, joints))
}

// A knot would be pulled just the same if its slack links were taken away, with all that's on them.
pub proof fn only_taut_links_pull(joint: Int, joints: [Joint], links: [Link]) {
  claim identical(
    pull_at(joint, joints, links),
    pull_at(joint, joints, links.filter(link => is_taut_at(joint, link, joints))),
  )

  if links.size > 0 { only_taut_links_pull(joint, joints, links[..links.size - 1]) }
}

// Whether every link that ends at this joint is slack.
spec fn hangs_loose(joint: Int, joints: [Joint], ribbons: [Ribbon]) -> Bool {
  every ribbon in ribbons {
    every along in 0..ribbon.joints.size - 1 {
      (a, b) = (ribbon.joints[along], ribbon.joints[along + 1])
      if a == joint or b == joint {
        0 <= a < joints.size and 0 <= b < joints.size and is_slack(joints[a], joints[b])
      }
    }
  }
}

// The pull of the ribbons on each joint. It's the only way that a load gets from one to another.
pub fn pulls(joints: [Joint], ribbons: [Ribbon]) -> List<Vector> {
  claim result.size == joints.size

  // Nothing reaches a balloon, a knot or a badge except through a link that's taut.
  claim every i in 0..joints.size {
    if hangs_loose(i, joints, ribbons) { result[i] == Vector {} }
  }

  claim every i in 0..joints.size { identical(result[i], pull_at(i, joints, links_of(ribbons))) }

  var forces = List.filled(joints.size, Vector {})
  for number, ribbon in ribbons {
    invariant every i in 0..joints.size {
      identical(forces[i], pull_at(i, joints, links_of(ribbons[..number])))
    }

    for along in 0..ribbon.links() {
      invariant every i in 0..joints.size {
        identical(
          forces[i],
          pull_at(i, joints, links_of(ribbons[..number]) + links_along(ribbon)[..along]),
        )
      }

      (a, b) = (ribbon.joints[along], ribbon.joints[along + 1])
      grams = tension(joints[a], joints[b])
      if grams > 0.0 {
        pull = (joints[b].position - joints[a].position).with_length(grams)
        forces[a] += pull
        forces[b] -= pull
      }
    }
  }

  forces
}
