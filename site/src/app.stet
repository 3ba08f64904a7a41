// Balloons After the Party: tired helium balloons to play with in an empty ballroom.
import widgets/floating
import widgets/toasts
import widgets/tooltips
import ./commands
import ./frames  // Its task starts with the page.
import ./rules/helium
import ./rules/room { Room }
import ./sound
import ./speakers { Speakers, WebAudio }
import ./views/feat_list { FeatList }
import ./views/help { Help }
import ./views/readout { Readout }
import ./views/stage { Stage }
import ./views/toolbox { Toolbox }
import ./views/top_bar { TopBar }

with Speakers = WebAudio {}

// Every sound goes through the functions that wait for the speakers and heed the switch.
claim never uses sound.start except [sound.play]
claim never uses Speakers.start except [sound.start]
claim never uses speakers.audio_context except [Speakers]

// Nothing goes back into the tank unless a balloon is let out.
claim never uses Room.return_to_tank except [helium.let_out]

view Page() {
  <main on.keydown={commands.press(event)}>
    <TopBar/>
    <Stage/>
    <div class="dock"><Toolbox/><Readout/><FeatList/></div>
    if commands.is_helping { <Help/> }
    <toasts.ToastList/>
    <tooltips.Tooltips placement={floating.Placement { side: :top, align: :center }}/>
  </main>
}
