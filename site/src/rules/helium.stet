// The puffs that the guest gives from the tank, or lets out.
import ./balloon { limp_helium, puff_grams }
import ./room { Room }

pub table Setting | label: Str {
  fill            | "Fill"
  let_out         | "Let out"
}

pub type Refusal = morning | offcut | scrap | empty_tank | limp

// `revived` is a fill that took a balloon's lift from zero or less to above zero.
pub type Puff = filled | revived | burst | let_out | refused(Refusal)

// Gives one puff to the balloon that this ribbon is on.
pub fn puff(edit room: Room, ribbon: Int, setting: Setting) -> Puff {
  require 0 <= ribbon < room.tangle.ribbons.size

  if room.clock.is_morning() { return :refused(:morning) }
  if ribbon >= room.balloons.size { return :refused(:offcut) }
  if room.balloons[ribbon].is_burst() { return :refused(:scrap) }
  match setting {
    :fill => fill(edit room, ribbon)
    :let_out => let_out(edit room, ribbon)
  }
}

fn fill(edit room: Room, number: Int) -> Puff {
  if room.puffs_left == 0 { return :refused(:empty_tank) }
  room.draw_puff()
  neck = copy room.joints[room.neck_of(number)]
  edit balloon = room.edit_balloons()[number]
  if balloon.is_tight() {
    // The scrap starts out on the neck, or it would snap back to it and jerk the ribbon.
    (balloon.body.position, balloon.body.velocity) = (neck.position, neck.velocity)
    balloon.helium = 0.0
    return :burst
  }

  was_spent = balloon.lift() <= 0.0
  balloon.helium += puff_grams
  if was_spent and balloon.lift() > 0.0 { :revived } else { :filled }
}

fn let_out(edit room: Room, number: Int) -> Puff {
  if room.balloons[number].helium <= limp_helium { return :refused(:limp) }
  room.edit_balloons()[number].lose(puff_grams)
  :let_out
}
