// Balloons After the Party: tired helium balloons to play with in an empty ballroom.
import ./views/stage { Stage }

view Page() {
  <main class="dark">
    <header><h1>"Balloons After the Party"</h1></header>
    <Stage/>
  </main>
}
