// The puffs that the guest gives from the tank, or lets back into it.
import ./balloon { limp_helium }
import ./freeing
import ./room { Room }
import ./tank { puff_grams, tenths_per_puff, whole_tenths }

pub table Setting | label: Str {
  fill            | "Fill"
  let_out         | "Let out"
}

pub type Refusal = morning | offcut | scrap | empty_tank | low_tank | limp

// `revived` is a fill that took a balloon's lift from zero or less to above zero, and `let_out`
// has the tenths of a gram that went back into the tank.
pub type Puff = filled | revived | burst | let_out(tenths: Int) | refused(Refusal)

// Gives one puff to the balloon that this ribbon is on.
pub fn puff(edit room: Room, ribbon: Int, setting: Setting) -> Puff {
  require 0 <= ribbon < room.tangle.ribbons.size
  spec before = old room
  spec is_whole = ribbon < before.balloons.size and before.balloons[ribbon].helium != 0.0
  claim never panics

  // It's refused for just these reasons, and then nothing changes.
  claim (result is :refused(_))
    == (before.clock.minutes >= 360.0
      or not is_whole
      or (setting == :fill and before.tank_tenths < 5)
      or (setting == :let_out and before.balloons[ribbon].helium <= 1.7))
  claim if result is :refused(_) { identical(room, before) }

  // No link, knot or badge changes, and nor does any other balloon.
  claim identical(
    (room.tangle, room.joints, room.badges, room.hand, room.clock),
    (before.tangle, before.joints, before.badges, before.hand, before.clock),
  )
  claim room.balloons.size == before.balloons.size
    and every i, balloon in before.balloons { i == ribbon or identical(room.balloons[i], balloon) }

  // The rubber weighs 3 g, so a lift of 4 g takes 7 g of helium, and a limp balloon has 1.7 g.
  claim if result is not :refused(_) {
    (had, has) = (before.balloons[ribbon].helium, room.balloons[ribbon].helium)
    match setting {
      :fill => room.tank_tenths == before.tank_tenths - 5
        and (result == :burst) == (had + 0.5 > 7.0)
        and (result == :revived) == (had <= 3.0 and has > 3.0)
        and identical(has, if result == :burst { 0.0 } else { had + 0.5 })
      :let_out => result is :let_out(tenths)
        and room.tank_tenths == before.tank_tenths + tenths
        and (had.is_nan() or has == max(1.7, had - 0.5))
    }
  }

  // What's let out goes back, to within a tenth of a gram, unless the tank fills first. That's the
  // whole puff unless the balloon goes limp.
  claim if result is :let_out(tenths) and before.balloons[ribbon].helium <= 7.0 {
    (had, has) = (before.balloons[ribbon].helium, room.balloons[ribbon].helium)
    space = 10 * before.balloons.size - before.tank_tenths
    0 <= tenths <= 5
      and (tenths == space or had - has < F64(tenths) / 10.0 + 0.1 + 1e-9)
      and (has == 1.7 or tenths == min(5, space))
  }

  // Helium is never made, and no balloon is left lifting over 4 g.
  claim if room.tank_tenths > before.tank_tenths and before.balloons[ribbon].helium <= 7.0 {
    F64(room.tank_tenths - before.tank_tenths) / 10.0
      <= before.balloons[ribbon].helium - room.balloons[ribbon].helium + 1e-9
  }

  claim every i, balloon in before.balloons {
    drawn = if i == ribbon and room.tank_tenths < before.tank_tenths { 0.5 } else { 0.0 }
    if 0.0 <= balloon.helium <= 7.0 {
      room.balloons[i].helium <= balloon.helium + drawn and room.balloons[i].lift() <= 4.0
    }
  }

  if room.clock.is_morning() { return :refused(:morning) }
  if ribbon >= room.balloons.size { return :refused(:offcut) }
  if room.balloons[ribbon].is_burst() { return :refused(:scrap) }
  match setting {
    :fill => fill(edit room, ribbon)
    :let_out => let_out(edit room, ribbon)
  }
}

fn fill(edit room: Room, number: Int) -> Puff {
  if room.tank_tenths == 0 { return :refused(:empty_tank) }
  if room.tank_tenths < tenths_per_puff { return :refused(:low_tank) }
  room.draw_puff()
  neck = copy room.joints[room.neck_of(number)]
  edit balloon = room.edit_balloons()[number]
  if balloon.is_tight() {
    // The scrap starts out on the neck, or it would snap back to it and jerk the ribbon.
    (balloon.body.position, balloon.body.velocity) = (neck.position, neck.velocity)
    balloon.helium = 0.0
    return :burst
  }

  was_spent = balloon.lift() <= 0.0
  balloon.helium += puff_grams
  freeing.note_fill(edit balloon)
  if was_spent and balloon.lift() > 0.0 { :revived } else { :filled }
}

// The tank gets back what the balloon loses, except any part of a tenth, and whatever won't fit.
fn let_out(edit room: Room, number: Int) -> Puff {
  had = room.balloons[number].helium
  if had <= limp_helium { return :refused(:limp) }
  room.edit_balloons()[number].lose(puff_grams)
  has = room.balloons[number].helium

  // One that has gone limp may have lost less than a puff, and a whole one back would make helium.
  // Any other has lost just a puff, which needs no measuring and so loses nothing to rounding.
  lost = if has > limp_helium { tenths_per_puff } else { whole_tenths(had - has) }
  returned = min(lost, room.tank_space())
  room.return_to_tank(returned)
  :let_out(returned)
}
