// The two ways in which ribbon acts on anything: it weighs, and it pulls. Forces are given as the
// grams that they'd hold up.
import ./joint { Joint }
import ./tangle { Ribbon }
import ./vector { Vector }

// A meter of ribbon weighs a gram, so a balloon hovers a meter up for each gram of its lift.
pub const link_length = 10.0
pub const link_weight = 0.1

// Ribbon barely stretches. These are as high as they can be for the length of a step of motion.
const grams_per_stretch = 24.0
const stretch_damping = 0.02

// The part of a link's weight that hangs from one of its ends, given the height of each. A link is
// limp, so if one end is on the floor and the other is 3 cm up, then 3 cm hang and the rest lies.
pub fn weight_on_end(height: F64, other_height: F64) -> F64 {
  claim if height <= 0.0 { result == 0.0 }
  claim if 0.0 <= height <= 1e4 and 0.0 <= other_height <= 1e4 { 0.0 <= result <= 0.1001 }

  if height <= 0.0 { return 0.0 }
  link_weight * height / max(link_length, height + other_height)
}

// A link that's clear of the floor weighs its whole 0.1 g, and one that reaches down to the floor
// weighs only as much as hangs.
pub proof fn a_link_weighs_what_hangs(a: F64, b: F64) {
  require 0.0 <= a <= 1e4, 0.0 <= b <= 1e4

  spec weight = weight_on_end(a, b) + weight_on_end(b, a)
  claim if a + b >= 10.0 { (weight - 0.1).abs() <= 1e-9 }
  claim if b == 0.0 and a <= 10.0 { (weight - a * 0.01).abs() <= 1e-9 }
}

// The weight of ribbon that hangs from each joint.
pub fn weights(joints: [Joint], ribbons: [Ribbon]) -> List<F64> {
  claim result.size == joints.size

  // Only ribbon that's off the floor weighs on anything.
  claim every i in 0..joints.size {
    if joints[i].position.y <= 0.0 { result[i] == 0.0 }
  }

  var grams = List.filled(joints.size, 0.0)
  for ribbon in ribbons {
    for along in 0..ribbon.links() {
      (a, b) = (ribbon.joints[along], ribbon.joints[along + 1])
      grams[a] += weight_on_end(joints[a].position.y, joints[b].position.y)
      grams[b] += weight_on_end(joints[b].position.y, joints[a].position.y)
    }
  }

  grams
}

spec fn is_slack(a: Joint, b: Joint) -> Bool { a.position.distance_to(b.position) <= 10.0 }

// How hard the link between two joints draws them together.
pub fn tension(a: Joint, b: Joint) -> F64 {
  claim if is_slack(a, b) { result == 0.0 }

  // A ribbon can't push.
  claim not (result < 0.0)

  span = b.position - a.position
  length = span.length()
  if length <= link_length { return 0.0 }
  parting_speed = (b.velocity - a.velocity).dot(span) / length
  max(0.0, grams_per_stretch * (length - link_length) + stretch_damping * parting_speed)
}

// Whether every link that ends at this joint is slack.
spec fn hangs_loose(joint: Int, joints: [Joint], ribbons: [Ribbon]) -> Bool {
  every ribbon in ribbons {
    every along in 0..ribbon.joints.size - 1 {
      (a, b) = (ribbon.joints[along], ribbon.joints[along + 1])
      if a == joint or b == joint {
        0 <= a < joints.size and 0 <= b < joints.size and is_slack(joints[a], joints[b])
      }
    }
  }
}

// The pull of the ribbons on each joint. It's the only way that a load gets from one to another.
pub fn pulls(joints: [Joint], ribbons: [Ribbon]) -> List<Vector> {
  claim result.size == joints.size

  // Nothing reaches a balloon, a knot or a badge except through a link that's taut.
  claim every i in 0..joints.size {
    if hangs_loose(i, joints, ribbons) { result[i] == Vector {} }
  }

  var forces = List.filled(joints.size, Vector {})
  for ribbon in ribbons {
    for along in 0..ribbon.links() {
      (a, b) = (ribbon.joints[along], ribbon.joints[along + 1])
      grams = tension(joints[a], joints[b])
      if grams > 0.0 {
        pull = (joints[b].position - joints[a].position).with_length(grams)
        forces[a] += pull
        forces[b] -= pull
      }
    }
  }

  forces
}
