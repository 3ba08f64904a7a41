// Balloons After the Party: tired helium balloons to play with in an empty ballroom.
import widgets/tooltips
import ./views/readout { Readout }
import ./views/stage { Stage }
import ./views/toolbox { Toolbox }
import ./views/top_bar { TopBar }

view Page() {
  <main>
    <TopBar/>
    <Stage/>
    <div class="dock"><Toolbox/><Readout/></div>
    <tooltips.Tooltips/>
  </main>
}
