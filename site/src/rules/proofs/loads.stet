// The steps from what one link weighs to what they all weigh.
part of loads

spec fn are_in_bounds(joints: [Joint], links: [Link]) -> Bool {
  is_room_sized(joints, links) and every link in links {
    link.head != link.tail and 0 <= link.head < joints.size and 0 <= link.tail < joints.size
  }
}

spec fn micrograms_borne(joints: [Joint], links: [Link]) -> [Int] {
  range_list(0, joints.size).map(joint => micrograms(weight_at(joint, joints, links)))
}

proof fn a_weight_is_bounded(joint: Int, joints: [Joint], links: [Link]) {
  require are_in_bounds(joints, links), 0 <= joint < joints.size
  claim 0.0 <= weight_at(joint, joints, links) <= F64(links.size) * 0.2

  if links.size > 0 { a_weight_is_bounded(joint, joints, links[..links.size - 1]) }
}

proof fn adding_a_link(head: F64, tail: F64, on_head: F64, on_tail: F64) {
  require 0.0 <= head <= 1e4, 0.0 <= tail <= 1e4, 0.0 <= on_head <= 1e4, 0.0 <= on_tail <= 1e4

  spec gained = micrograms(on_head + weight_on_end(head, tail))
    - micrograms(on_head)
    + micrograms(on_tail + weight_on_end(tail, head))
    - micrograms(on_tail)
  claim (gained - micrograms(0.01 * min(10.0, head + tail))).abs() <= 3

  a_link_weighs_what_hangs(head, tail)
  (a, b) = (weight_on_end(head, tail), weight_on_end(tail, head))
  whole = 0.01 * min(10.0, head + tail)
  prove (a + b - whole).abs() <= 2e-9
  micrograms_add_up(on_head, a, on_head + a)
  micrograms_add_up(on_tail, b, on_tail + b)
  micrograms_add_up(a, b, whole)
}

proof fn micrograms_add_up(a: F64, b: F64, total: F64) {
  require 0.0 <= a <= 1e4, 0.0 <= b <= 1.0, 0.0 <= total <= 2e4, (a + b - total).abs() <= 2e-9
  claim (micrograms(a) + micrograms(b) - micrograms(total)).abs() <= 1

  prove (F64(micrograms(a)) + F64(micrograms(b)) - F64(micrograms(total))).abs() <= 1.6
}

// One more link changes the weight at two joints, and by as much as hangs of it.
proof fn the_joints_bear_what_hangs(joints: [Joint], links: [Link]) {
  require are_in_bounds(joints, links)

  spec hanging = links.sum(link => micrograms(hanging_grams(link, joints)))
  claim (micrograms_borne(joints, links).sum() - hanging).abs() <= 3 * links.size

  if links.last() is some(link) {
    rest = links[..links.size - 1]
    the_joints_bear_what_hangs(joints, rest)
    a_weight_is_bounded(link.head, joints, rest)
    a_weight_is_bounded(link.tail, joints, rest)
    adding_a_link(
      height(link.head, joints),
      height(link.tail, joints),
      weight_at(link.head, joints, rest),
      weight_at(link.tail, joints, rest),
    )
    (before, after) = (micrograms_borne(joints, rest), micrograms_borne(joints, links))
    prove after
      == before.with_item_at(link.head, after[link.head]).with_item_at(link.tail, after[link.tail])
  }
}
