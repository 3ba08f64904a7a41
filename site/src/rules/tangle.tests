// Ribbons of 4, 2 and 3 links, with the joints 0 to 4, 5 to 7 and 8 to 11.
fn three_ribbons() -> Tangle {
  var tangle = Tangle()
  for links in [4, 2, 3] { tangle.add(links) }
  tangle
}

fn lengths(tangle: Tangle) -> List<Int> { tangle.ribbons.map(ribbon => ribbon.links()) }

test "a cut leaves two pieces of the same color that aren't joined" {
  var tangle = three_ribbons()
  expect tangle.cut(Spot { ribbon: 2, along: 1 })
  expect lengths(tangle) == [4, 2, 1, 2]
  expect tangle.ribbons[3].origin == 2
  expect tangle.bunch_of(2) == [2]
}

test "there's nothing to cut at an end" {
  var tangle = three_ribbons()
  expect not tangle.cut(Spot { ribbon: 0, along: each(0, 4) })
  expect lengths(tangle) == [4, 2, 3]
}

test "a bunch takes in ribbons that are tied through another" {
  var tangle = three_ribbons()
  tangle.tie(4, 9)
  expect tangle.bunch_of(0) == [0, 2] and tangle.bunch_of(1) == [1]
  tangle.tie(7, 11)
  expect tangle.bunch_of(0) == [0, 1, 2]
  expect tangle.is_knot(9) and tangle.is_knot(11) and not tangle.is_knot(10)
  expect tangle.knots() == [9, 11]
}

test "a cut between two knots parts the bunch" {
  var tangle = three_ribbons()
  tangle.tie(4, 9)
  tangle.tie(7, 11)
  expect tangle.cut(Spot { ribbon: 2, along: 2 })
  expect tangle.bunch_of(0) == [0, 2] and tangle.bunch_of(1) == [1, 3]
}

test "untying frees one ribbon, and leaves the rest of the knot" {
  var tangle = three_ribbons()
  tangle.tie(4, 11)
  tangle.tie(7, 11)
  tangle.untie(Spot { ribbon: 2, along: 3 })
  expect tangle.bunch_of(0) == [0, 1] and tangle.bunch_of(2) == [2]
}

test "a ribbon can't be tied to itself, or to a knot that it's already in" {
  var tangle = three_ribbons()
  expect not tangle.can_tie(1, 4) and tangle.can_tie(4, 7)
  tangle.tie(4, 7)
  expect not tangle.can_tie(1, 7) and tangle.can_tie(1, 6)
}

// The model gives each ribbon a label, and merges the labels of any two that share a joint.
test "a bunch is the ribbons that a chain of knots joins, and no others" (ties: List<(u8, u8)>) {
  var tangle = Tangle()
  for _ in 0..6 { tangle.add(2) }
  for (first, second) in ties {
    (moved, kept) = (Int(first) % 18, Int(second) % 18)
    if tangle.can_tie(moved, kept) { tangle.tie(moved, kept) }
  }

  var labels: List<Int> = [0, 1, 2, 3, 4, 5]
  for a, ribbon in tangle.ribbons {
    for b, other in tangle.ribbons {
      if ribbon.joints.any(joint => other.joints.has(joint)) {
        labels = labels.map(label => if label == labels[a] { labels[b] } else { label })
      }
    }
  }

  for ribbon in 0..6 {
    expect tangle.bunch_of(ribbon) == [0, 1, 2, 3, 4, 5].filter(it => labels[it] == labels[ribbon])
  }
}
