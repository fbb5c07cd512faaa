// The page. The canvas fills the window, and everything else lies over it.
import ./page/screen { Screen }

view Page() {
  <main class="dark">
    <Screen/>
    <div class="stage"><div id="map"></div></div>
  </main>
}
