import icons { Icon }
import widgets/tooltips
import ./answer { Answer }
import ./entries { Entries }
import ./timeline { Timeline }

view Page() {
  <header class="masthead">
    <h1><Icon name={icons.library_big}/>"When Is My Turn"</h1>
    <p>"A waiting list calculator for libraries"</p>
  </header>
  <main class="workspace">
    <div class="headline"><Answer/></div>
    <Entries/>
    <div class="details"><Timeline/></div>
  </main>
  <tooltips.Tooltips/>
}
