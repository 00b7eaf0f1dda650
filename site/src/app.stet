import icons { Icon }
import ./answer { Answer }

view Page() {
  <header class="masthead">
    <h1><Icon name={icons.library_big}/>"When Is My Turn"</h1>
    <p>"A waiting list calculator for libraries"</p>
  </header>
  <main class="workspace">
    <div class="headline"><Answer/></div>
  </main>
}
