// Which ribbon runs through which joints. A ribbon is a chain of links with a joint at each end of
// each link, and a knot is a joint that several ribbons run through. Joints are only numbers here,
// and the room keeps track of where each one is.

// `origin` is the number of the ribbon that this one was first cut from, which gives it its color.
pub type Ribbon { pub readonly joints: List<Int>, pub readonly origin: Int }
  claim @joints.size >= 2

  // It never runs through one joint twice.
  claim every later in 0..@joints.size {
    every earlier in 0..later { @joints[earlier] != @joints[later] }
  }

// Returns none unless these make a ribbon.
pub fn Ribbon.from_parts(joints: [Int], origin: Int) -> Ribbon? {
  claim if result is some(ribbon) { ribbon.joints == joints and ribbon.origin == origin }

  if joints.size < 2 { return none }
  for later, joint in joints {
    if joints[..later].has(joint) { return none }
  }

  Ribbon { joints, origin }
}

pub fn Ribbon.links(self) -> Int { @joints.size - 1 }

pub fn Ribbon.head(self) -> Int { @joints[0] }

pub fn Ribbon.ends_at(self, joint: Int) -> Bool {
  @joints[0] == joint or @joints[@links()] == joint
}

// A place on a ribbon, `along` links from its head.
pub data Spot { ribbon: Int, along: Int }

pub type Tangle {
  pub readonly ribbons: List<Ribbon> = [],
  pub readonly joint_count: Int = 0,
  pub readonly links_brought: Int = 0,
}
  // However the ribbons are cut, tied and untied, no link is ever lost or gained.
  claim @ribbons.sum(ribbon => ribbon.links()) == @links_brought
  claim @joint_count >= 0
  claim every ribbon in @ribbons {
    every joint in ribbon.joints { 0 <= joint < @joint_count }
  }

pub fn Tangle.new() -> Tangle { Tangle {} }

// Returns none if a ribbon runs through a joint that doesn't exist.
pub fn Tangle.from_parts(ribbons: [Ribbon], joint_count: Size) -> Tangle? {
  claim if result is some(tangle) { tangle.ribbons == ribbons }

  if not ribbons.all(it => it.joints.all(joint => 0 <= joint < joint_count)) { return none }
  var links_brought = 0
  for ribbon in ribbons {
    links_brought = try links_brought.checked_add(ribbon.links())
  }

  Tangle { ribbons, joint_count, links_brought }
}

// Brings in a new ribbon, whose joints are numbered on from the last one.
pub fn Tangle.add(edit self, links: Int) {
  require links >= 1
  claim @links_brought == old @links_brought + links

  joints = List.filled_by(links + 1, along => @joint_count + along)
  @ribbons.push(Ribbon { joints, origin: @ribbons.size })
  @joint_count += links + 1
  @links_brought += links
}

pub fn Tangle.has(self, spot: Spot) -> Bool {
  0 <= spot.ribbon < @ribbons.size and 0 <= spot.along < @ribbons[spot.ribbon].joints.size
}

pub fn Tangle.joint_at(self, spot: Spot) -> Int {
  require @has(spot)

  @ribbons[spot.ribbon].joints[spot.along]
}

pub fn Tangle.is_knot(self, joint: Int) -> Bool {
  @ribbons.count(ribbon => ribbon.joints.has(joint)) >= 2
}

pub fn Tangle.knots(self) -> List<Int> {
  var ribbons_through = List.filled(@joint_count, 0), knots = List<Int>()
  for ribbon in @ribbons {
    for joint in ribbon.joints {
      ribbons_through[joint] += 1
      if ribbons_through[joint] == 2 { knots.push(joint) }
    }
  }

  knots
}

pub fn Tangle.has_end_at(self, joint: Int) -> Bool { @ribbons.any(ribbon => ribbon.ends_at(joint)) }

// An end of some ribbon that's at this joint.
pub fn Tangle.end_at(self, joint: Int) -> Spot? {
  claim (result is not none) == @has_end_at(joint)
  claim if result is some(end) {
    @has(end)
      and @joint_at(end) == joint
      and (end.along == 0 or end.along == @ribbons[end.ribbon].links())
  }

  ribbon = try @ribbons.find_where(it => it.ends_at(joint))
  Spot { ribbon, along: try @ribbons[ribbon].joints.find(joint) }
}

// Cuts a ribbon in two. The piece with the head keeps the ribbon's number, and the offcut becomes
// the last ribbon, headed by a new joint. Returns false at either end, where there's nothing to
// cut.
pub fn Tangle.cut(edit self, spot: Spot) -> Bool {
  require @has(spot)
  spec whole = old @ribbons[spot.ribbon]
  spec offcut = old @ribbons.size
  claim result == (0 < spot.along < whole.links())
  claim if not result { identical(self, old self) }
  claim @links_brought == old @links_brought

  // There are two pieces, and their links add up to the original's.
  claim if result { @ribbons.size == old @ribbons.size + 1 }
  claim if result {
    @ribbons[spot.ribbon].links() + @ribbons[offcut].links() == whole.links()
  }

  // The cut is where it was asked for, and every knot stays on the piece that it was on.
  claim if result {
    @ribbons[spot.ribbon].joints == whole.joints[..spot.along + 1]
  }

  claim if result {
    @ribbons[offcut].joints[1..] == whole.joints[spot.along + 1..]
  }

  // The offcut's new end holds on to nothing, and no other ribbon is touched.
  claim if result {
    every other in 0..offcut { not @ribbons[other].joints.has(@ribbons[offcut].joints[0]) }
  }

  claim every other in 0..offcut {
    other == spot.ribbon or @ribbons[other] == old @ribbons[other]
  }

  Ribbon { joints, origin } = copy @ribbons[spot.ribbon]
  if not (0 < spot.along < joints.size - 1) { return false }
  var rest: List<Int> = [@joint_count]
  rest.extend(joints[spot.along + 1..])
  @ribbons[spot.ribbon] = Ribbon { joints: joints[..spot.along + 1], origin }
  @ribbons.push(Ribbon { joints: rest, origin })
  @joint_count += 1
  true
}

// Cuts off a ribbon's first link, which becomes the last ribbon and ends in a new joint. Unlike a
// cut at that place, this leaves a knot there on the rest of the ribbon.
pub fn Tangle.trim_head(edit self, ribbon: Int) {
  require 0 <= ribbon < @ribbons.size, @ribbons[ribbon].links() >= 2

  Ribbon { joints, origin } = copy @ribbons[ribbon]
  @ribbons[ribbon] = Ribbon { joints: joints[1..], origin }
  @ribbons.push(Ribbon { joints: [joints[0], @joint_count], origin })
  @joint_count += 1
}

// A ribbon can't be tied to itself, so no ribbon may run through both joints already.
pub fn Tangle.can_tie(self, joint: Int, other: Int) -> Bool {
  not @ribbons.any(ribbon => ribbon.joints.has(joint) and ribbon.joints.has(other))
}

// Makes a knot at `kept`, by running every ribbon that went through `moved` through it instead.
pub fn Tangle.tie(edit self, moved: Int, kept: Int) {
  require 0 <= kept < @joint_count, @can_tie(moved, kept)
  claim @links_brought == old @links_brought and @ribbons.size == old @ribbons.size
  claim @joint_count == old @joint_count
  claim every i, ribbon in @ribbons { is_rerouted(ribbon, old @ribbons[i], moved, kept) }

  @ribbons = @ribbons.map(ribbon => ribbon.rerouted(moved, kept))
}

// Frees one ribbon from a knot, by giving it a new joint of its own there.
pub fn Tangle.untie(edit self, spot: Spot) {
  require @has(spot)
  claim @links_brought == old @links_brought and @ribbons.size == old @ribbons.size
  claim @joint_count == old @joint_count + 1
  claim is_rerouted(
    @ribbons[spot.ribbon],
    old @ribbons[spot.ribbon],
    old @joint_at(spot),
    old @joint_count,
  )
  claim every i, ribbon in @ribbons { i == spot.ribbon or ribbon == old @ribbons[i] }
  claim every i, ribbon in @ribbons { i == spot.ribbon or not ribbon.joints.has(@joint_at(spot)) }

  @ribbons[spot.ribbon] = @ribbons[spot.ribbon].rerouted(@joint_at(spot), @joint_count)
  @joint_count += 1
}

// Whether a ribbon is as it was, with as many links, except that it runs through `to` for `from`.
pub spec fn is_rerouted(ribbon: Ribbon, before: Ribbon, from: Int, to: Int) -> Bool {
  ribbon.links() == before.links()
    and ribbon.origin == before.origin
    and every along, joint in before.joints {
      ribbon.joints[along] == if joint == from { to } else { joint }
    }
}

fn Ribbon.rerouted(self, from: Int, to: Int) -> Ribbon {
  proved require not (@joints.has(from) and @joints.has(to))
  claim is_rerouted(result, self, from, to)

  Ribbon { joints: @joints.map(joint => if joint == from { to } else { joint }), origin: @origin }
}

// The ribbons that are tied to this one, directly or through others, and itself, in order.
pub fn Tangle.bunch_of(self, first: Int) -> List<Int> {
  require 0 <= first < @ribbons.size
  claim never panics
  claim result.has(first) and every number in result { 0 <= number < @ribbons.size }

  var bunch: List<Int> = [first], next = 0
  while next < bunch.size {
    joints = Set.of(@ribbons[bunch[next]].joints)
    for number, ribbon in @ribbons {
      if not bunch.has(number) and ribbon.joints.any(joint => joints.has(joint)) {
        bunch.push(number)
      }
    }

    next += 1
  }

  bunch.sorted()
}
