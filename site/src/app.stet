import site
import ./page/stage { Stage }

const config = site.Config { wasm: ["site/src/twirler"] }

view Page() {
  <main class="dark">
    <h1>"The Twirling Skirt"</h1>
    <Stage/>
  </main>
}
