import json { Json }
import ./joint { Bulk, Joint }
import ./tank { puff_grams }
import ./vector { Vector }

pub table Party | title: Str {
  wedding       | "the wedding"
  birthday      | "Otto’s birthday"
}

pub table Look | label: Str  | party: Party | color: Literal {
  pearl        | "Pearl"     | :wedding     | "#f3ecdf"
  gold         | "Gold"      | :wedding     | "#dfb24e"
  blush        | "Blush"     | :wedding     | "#f0b3bd"
  sage         | "Sage"      | :wedding     | "#a9c4a4"
  lilac        | "Lilac"     | :wedding     | "#c3aee2"
  silver       | "Silver"    | :wedding     | "#bfc9d8"
  cherry       | "Cherry"    | :birthday    | "#ec3b4b"
  sky          | "Sky"       | :birthday    | "#38a5f0"
  lemon        | "Lemon"     | :birthday    | "#f7d832"
  lime         | "Lime"      | :birthday    | "#5cc94c"
  tangerine    | "Tangerine" | :birthday    | "#fb8627"
  magenta      | "Magenta"   | :birthday    | "#e14bc0"
}

pub Look is Json

// The rubber weighs 3 g. Some of that is in the neck, which is what keeps a balloon upright.
const skin_weight = 2.5
pub const neck_weight = 0.5

// A balloon goes limp before it empties, and then leaks no more.
pub const limp_helium = 1.7

// The rubber will stretch only so far.
pub const most_lift = 4.0

pub const neck_bulk = Bulk { inertia: 1.2, drag: 5.0 }

const stem_stiffness = 24.0
const stem_damping = 0.06
const squash_stiffness = 0.7
const squash_damping = 0.025

pub data Balloon {
  look: Look,
  body: Joint,

  // The grams that its helium holds up, counting its own rubber. Only one that has burst has none.
  helium: F64,

  // The grams of lift that it loses in an hour.
  leak: F64,

  // The grams with which its ribbon pulls it down, averaged over the last moment.
  carrying: F64 = 0.0,
  seconds_since_bat: F64 = F64.infinity(),

  // The grams that were keeping it from the ceiling when a cut freed it. freeing.stet has the rule.
  load_before_cut: F64? = none,
}

pub fn helium_for(lift: F64) -> F64 { lift + skin_weight + neck_weight }

// The grams that it can carry, which is below zero once it can't hold itself up.
pub fn Balloon.lift(self) -> F64 { @helium - skin_weight - neck_weight }

// What's left is a scrap of rubber, which has no size, and so no stem.
pub fn Balloon.is_burst(self) -> Bool { @helium == 0.0 }

// Whether one more puff would burst it.
pub fn Balloon.is_tight(self) -> Bool { @helium + puff_grams > helium_for(most_lift) }

// Loses some helium, or less if it goes limp first.
pub fn Balloon.lose(edit self, grams: F64) {
  if @helium > limp_helium { @helium = max(limp_helium, @helium - grams) }
}

pub fn Balloon.age(edit self, hours: F64) { @lose(@leak * hours) }

pub fn Balloon.radius(self) -> F64 { 27.0 * (@helium / 6.0).sqrt() }

// How far the neck is from the middle.
pub fn Balloon.stem(self) -> F64 { @radius() * 1.36 }

// A balloon is a body and a neck that are held a stem apart. This is the stem's force on the neck.
pub fn Balloon.pull_on_neck(self, neck: Joint) -> Vector {
  span = @body.position - neck.position
  direction = span.with_length(1.0)
  parting_speed = (@body.velocity - neck.velocity).dot(direction)
  direction * (stem_stiffness * (span.length() - @stem()) + stem_damping * parting_speed)
}

// Moves the body on by a step. Its drag grows with its speed, so a hard bat is soon spent.
pub fn Balloon.float(edit self, force: Vector, wind: Vector, room_size: Vector) {
  drag = 2.0 + 0.025 * @body.velocity.distance_to(wind)
  @body.push(force + Vector { y: @helium - skin_weight }, wind, Bulk { inertia: 7.0, drag })
  @body.move(room_size, margin: @radius(), bounce: if @is_burst() { 0.0 } else { 0.55 })
}

// The push that a balloon gets from another that it touches. The room has depth, so they slip past
// each other sideways, and neither can ever hold the other up.
pub fn Balloon.jostled_by(self, other: Balloon) -> Vector {
  claim result.y == 0.0
  claim if @is_burst() or other.is_burst() { result == Vector {} }

  if @is_burst() or other.is_burst() { return Vector {} }
  apart = @body.position - other.body.position
  overlap = @radius() + other.radius() - apart.length()
  if overlap <= 0.0 { return Vector {} }
  side = (apart.x / 10.0).clamp(-1.0, 1.0)
  closing_speed = (other.body.velocity.x - @body.velocity.x) * side
  Vector { x: side * max(0.0, squash_stiffness * overlap + squash_damping * closing_speed) }
}
