// Balloons After the Party: tired helium balloons to play with in an empty ballroom.
import widgets/tooltips
import ./views/stage { Stage }
import ./views/top_bar { TopBar }

view Page() {
  <main class="dark">
    <TopBar/>
    <Stage/>
    <tooltips.Tooltips/>
  </main>
}
