// The figures for the balloon or the offcut that the cursor is on.
import ../cursor
import ../night
import ../rules/readings { Posture, grams_text, tenths_of }
import ./balloons { Rubber, shape_of }

table describe(posture: Posture) -> Str {
  :hovering   => "in midair"
  :at_ceiling => "against the ceiling"
  :carried    => "spent, and being carried"
  :spent      => "spent"
  :burst      => "burst"
}

pub view Readout() {
  live ribbon = cursor.spot.ribbon
  live links = night.room.tangle.ribbons[@ribbon].links()
  live aloft = readings.links_aloft(night.room, @ribbon)
  live bunch = readings.balloons_with(night.room, @ribbon)

  <section class="readout" aria-label="Readout">
    if night.room.balloons.get(@ribbon) is some(balloon) {
      <h2>
        <svg viewBox="-105 -110 210 260" aria-hidden="true">
          <Rubber look={balloon.look} shape={shape_of(balloon)}/>
        </svg>
        "{balloon.look.label} "
        <small>
          "from {balloon.look.party.title}, {describe(readings.posture_of(night.room, @ribbon))}"
        </small>
      </h2>
      <dl>
        <Figure
          label={if balloon.lift() > 0.0 { "Can lift" } else { "Weighs" }}
          text={grams_text(balloon.lift().abs())}
        />
        <Figure label="Carrying" text={grams_text(balloon.carrying)}/>
        <Figure
          label="Height"
          text="{(readings.height_of(night.room, @ribbon) / 100.0).to_fixed(1)} m"
        />
        <Figure label="Links aloft" text="{@aloft} of {@links}"/>
      </dl>
      if readings.flight_text(night.room, @ribbon) is some(flight) {
        <p class="flight">
          {flight}
          if balloon.is_tight() { " " <strong>"One more puff would burst it."</strong> }
        </p>
      }
    } else {
      <h2>{night.room.ribbon_name(@ribbon)}</h2>
      <dl><Figure label="Links aloft" text="{@aloft} of {@links}"/></dl>
    }
    if @bunch.size >= 2 {
      <Shares bunch={@bunch}/>
    } else {
      <p>
        "Each link off the floor is 10\u{a0}cm long and weighs 0.1\u{a0}g. The rest weigh on nothing."
      </p>
    }
  </section>
}

view Figure(label: Str, text: Str) {
  <div><dt>{label}</dt><dd>{text}</dd></div>
}

// How a bunch's load is divided. A balloon that's hanging from the others has no part of the bar.
view Shares(bunch: [Int]) {
  live balloons = bunch.map(number => night.room.balloons[number])

  if @balloons.all(balloon => tenths_of(balloon.carrying) <= 0) {
    <p class="bunch">"The bunch carries nothing."</p>
    return
  }

  <div class="shares" aria-hidden="true">
    for i, balloon in @balloons key i {
      <span
        style.background-color={balloon.look.color}
        style.flex-grow={(max(0.0, balloon.carrying) * 10.0).round()}
      ></span>
    }
  </div>
  <p class="bunch">
    "The bunch carries: "
    {@balloons.map(balloon => "{balloon.look.label} {grams_text(balloon.carrying)}").join(", ")}
  </p>
}
