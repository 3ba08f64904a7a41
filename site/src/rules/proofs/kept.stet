// The halfway point of the proof that a room comes back the same.
part of kept

// Whether a room has just what was kept, with the same numbers for its joints.
spec fn is_unpacked(room: Room, kept: KeptRoom) -> Bool {
  identical(
    (room.width, room.clock.minutes, room.clock.wakes_at),
    (kept.width, kept.minutes, kept.wakes_at),
  )
    and identical(room.joints, kept.joints.map(unpacked_joint))
    and room.badges == kept.badges
    and room.hand == hand_in(kept)
    and tank_in(kept) == room.tank_tenths
    and are_unpacked(room.tangle.ribbons, kept.ribbons)
    and room.balloons.size == kept.balloons.size
    and every i, balloon in kept.balloons { identical(packed_balloon(room.balloons[i]), balloon) }
}

spec fn are_unpacked(ribbons: [Ribbon], kept: [KeptRibbon]) -> Bool {
  ribbons.size == kept.size and every i, ribbon in kept {
    ribbons[i].joints == ribbon.joints and ribbons[i].origin == ribbon.origin
  }
}
