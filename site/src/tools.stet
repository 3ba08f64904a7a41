// The tool that the guest has chosen, and what using it does and says.
import ./bursts
import ./dance_card
import ./night
import ./rules/balloon { Balloon }
import ./rules/helium { Puff, Refusal, Setting }
import ./rules/play
import ./rules/readings { grams_text }
import ./rules/tangle { Spot }
import ./rules/tank { grams_in }
import ./rules/vector { Vector }
import ./sound
import ./tray

pub table Tool | label: Str | hint: Str {
  bat          | "Bat"      | "Tap a balloon or swipe through it. Drag a ribbon to lead it around."
  tie          | "Tie"      | "Drag one ribbon onto another, or pick one and then the other."
  snip         | "Snip"     | "Pick a place on a ribbon to cut it. The scissors also undo knots and take off badges."
  badge        | "Badge"    | "Pick a balloon or a ribbon to hang this on its end."
  helium       | "Helium"   | "Pick a balloon or its ribbon to give it one puff of 0.5\u{a0}g."
}

pub var tool = Tool.bat
pub var setting = Setting.fill

// What just happened. It takes the place of the tool's hint for a while.
pub var notice: Text? = none

pub live is_holding = night.room.hand is :holding(_, _)

pub action say(text: Text) {
  restart if running

  @notice = text
  await sleep(6s)
  @notice = none
}

pub fn choose(chosen: Tool) {
  let_go()
  @tool = chosen
  @notice = none
}

pub fn choose_setting(chosen: Setting) {
  choose(:helium)
  @setting = chosen
}

pub fn tap(balloon: Int, from: Vector) {
  claim (sound.bop called) == not old night.room.balloons[balloon].is_burst()

  if night.room.balloons[balloon].is_burst() {
    say("That one has burst, and a scrap can’t be batted.")
    return
  }

  sound.bop(night.room.balloons[balloon].radius())
  night.change(room => play.tap(edit room, balloon, from))
}

pub fn swipe(balloon: Int, velocity: Vector) {
  // One swipe touches a balloon several times, and is heard once.
  spec before = old night.room.balloons[balloon]
  claim (sound.bop called) == (not before.is_burst() and before.seconds_since_bat > 0.25)

  struck = night.room.balloons[balloon]
  if struck.is_burst() { return }
  if struck.seconds_since_bat > 0.25 { sound.bop(struck.radius()) }
  night.change(room => play.bat(edit room, balloon, velocity))
}

fn take_hold(spot: Spot) {
  if not night.change(room => play.take_hold(edit room, spot)) {
    say("One moment. That knot isn’t finished.")
  } else if @tool == :tie {
    say("You have {night.room.ribbon_name(spot.ribbon)}. Now pick another ribbon.")
  }
}

pub fn lead(to: Vector) { night.change_quietly(room => play.lead(edit room, to)) }

pub fn lead_by(distance: Vector) {
  night.change_quietly(room => play.lead_by(edit room, distance))
}

pub fn let_go() {
  if @is_holding { @notice = none }
  night.change_quietly(room => play.let_go(edit room))
}

fn tie_to(spot: Spot) {
  claim (sound.squeak called) == (play.tie_to returned true)

  if night.change_for_undo(room => play.tie_to(edit room, spot), it => it) {
    sound.squeak()
    say("Tied to {night.room.ribbon_name(spot.ribbon)}.")
  } else {
    let_go()
    say("That would tie a ribbon to itself.")
  }
}

fn snip(spot: Spot) {
  claim (sound.snip called) == (play.snip never returned :too_short)

  outcome = night.change_for_undo(room => play.snip(edit room, spot), it => it != :too_short)
  if outcome != :too_short { sound.snip() }
  say(match outcome {
    :cut(kept, offcut) => "Snipped {kept + offcut} links into {kept} and {offcut}."
    :untied => "Untied {night.room.ribbon_name(spot.ribbon)}."
    :badge_taken(name) => took_off(name)
    :too_short => "That’s a single link, which is too short to cut."
  })
}

pub fn snip_badge(number: Int) {
  claim sound.snip called

  badge = night.take_step(room => room.take_off_badge(number))
  sound.snip()
  say(took_off(badge.name))
}

fn took_off(name: Str) -> Text { "Took off the badge that says “{name}”." }

fn hang_badge(spot: Spot) {
  claim (sound.clink called) == (play.hang_badge returned true)

  (name, stock) = (tray.next_name, tray.stock)
  is_hung = night.change_for_undo(room => play.hang_badge(edit room, spot, name, stock), it => it)
  if is_hung {
    sound.clink()
    say("Hung “{name}” on {night.room.ribbon_name(spot.ribbon)}.")
    tray.move_on()
  } else {
    say("That end has no room for another badge.")
  }
}

fn open_valve(ribbon: Int, chosen: Setting) -> Puff {
  claim (sound.pop called) == (helium.puff returned :burst)
  claim (sound.hiss called) == (helium.puff returned :filled | :revived | :let_out(_))

  outcome = night.change_for_undo(
    room => helium.puff(edit room, ribbon, chosen),
    it => it is not :refused(_),
  )

  match outcome {
    :refused(_) => {}
    :burst => sound.pop()
    else => sound.hiss(chosen == :fill)
  }

  outcome
}

fn puff(ribbon: Int) {
  before = copy night.room
  outcome = open_valve(ribbon, @setting)
  if outcome is :refused(refusal) {
    say(excuse(refusal))
    return
  }

  if outcome == :burst { bursts.show(before, ribbon) }
  if outcome == :revived { dance_card.award(:bring_back) }
  balloon = night.room.balloons[ribbon]
  say(match outcome {
    :burst => "{balloon.look.label} burst, and its helium is lost."
    :let_out(tenths) => what_went_back(tenths, night.room.tank_space() == 0)
      + " {balloon.look.label} {condition_of(balloon)}."
    else => "Filled {balloon.look.label}. It {condition_of(balloon)}."
  })
}

table what_went_back(tenths: Int, is_tank_full: Bool) -> Text {
  0     | true  => "The tank is full, so that puff was lost to the air."
  0     | false => "Too little came out for any to go back into the tank."
  1..=4 | true  => "Only {grams_text(grams_in(tenths))} went back, and the tank is full."
  _     | _     => "{grams_text(grams_in(tenths))} went back into the tank."
}

table excuse(refusal: Refusal) -> Str {
  :morning    => "It’s six o’clock, and too late for another puff."
  :offcut     => "An offcut has no balloon to take a puff."
  :scrap      => "That one has burst, and a scrap holds no helium."
  :empty_tank => "The tank is empty."
  :low_tank   => "The tank has less than a whole puff."
  :limp       => "That one is limp, with nothing more to let out."
}

// On a phone the readout may be out of sight, so a puff's notice gives its warning too.
fn condition_of(balloon: Balloon) -> Text {
  if balloon.lift() <= 0.0 { return "weighs {grams_text(-balloon.lift())}" }
  warning = if balloon.is_tight() { ", and one more puff would burst it" } else { "" }
  "can lift {grams_text(balloon.lift())}{warning}"
}

pub fn undo() {
  say(if night.go(:back) { "Undone." } else { "There’s nothing to undo." })
}

pub fn redo() {
  say(if night.go(:forward) { "Redone." } else { "There’s nothing to redo." })
}

// Uses the tool on a place on a ribbon.
pub fn use_on(spot: Spot) {
  match @tool {
    :tie if @is_holding => tie_to(spot)
    :bat | :tie => take_hold(spot)
    :snip => snip(spot)
    :badge => hang_badge(spot)
    :helium => puff(spot.ribbon)
  }
}

// Uses the bat or the scissors on a balloon itself.
pub fn use_on_balloon(number: Int, from: Vector) {
  if @tool == :bat { tap(number, from) } else { say("Mind the balloon! Snip its ribbon instead.") }
}

// A tie is given up on thin air.
pub fn use_on_nothing() {
  if @tool == :tie { let_go() }
}
