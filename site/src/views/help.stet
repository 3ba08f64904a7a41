import widgets/dialog
import widgets/shortcuts
import ../commands

pub view Help() {
  <dialog.Dialog class="help" aria-label="How to play" on.close={commands.show_help(false)}>
    // The focus starts here, so that a small screen doesn't scroll down to the button.
    <h2 tabindex="-1" autofocus>"How to play"</h2>
    <p>
      "Two parties have gone home, and you haven’t. A balloon sinks until enough of its ribbon lies "
      "on the floor, and there it hovers. A meter of ribbon weighs a gram, so a balloon that can "
      "lift 1.5\u{a0}g hangs 1.5\u{a0}m up."
    </p>
    <p>
      "Snip off ribbon that’s on the floor and nothing happens. Snip it any higher, and the balloon "
      "is off to the ceiling. Tie balloons together and they share a load, but only while their "
      "ribbons are taut. They all leak, so try the heavy work before you doze."
    </p>
    <p>
      "The tank starts the night with a gram of lift for each balloon. With the Helium tool, pick a "
      "balloon or its ribbon to give it one puff, until six. Fill moves 0.5\u{a0}g from the tank into it, "
      "and Let out sends 0.5\u{a0}g back into the tank, ready for another balloon. What a full tank can’t "
      "take is lost to the air. A balloon looks tight when one more puff would take its "
      "lift above 4.0\u{a0}g and burst it. That leaves a scrap on its ribbon, which weighs 3\u{a0}g. Undo takes "
      "back any puff. The readout says until when each balloon flies, so see if you can bring a "
      "spent one back, or keep them all up until six."
    </p>
    <div class="columns">
      <div><h3>"Keys"</h3><shortcuts.Sheet commands={commands.everywhere}/></div>
      <div>
        <h3>"After tabbing to the room"</h3><shortcuts.Sheet commands={commands.in_the_room}/>
      </div>
    </div>
    <button class="primary" on.click={commands.show_help(false)}>"Back to the ballroom"</button>
  </dialog.Dialog>
}
