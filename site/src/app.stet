// Bells in the Whiteout: cross a snowbound valley by ear.
import ./views/landscape { Landscape }

view Page() {
  <main class="light">
    <Landscape/>
    <h1>"Bells in the Whiteout"</h1>
  </main>
}
