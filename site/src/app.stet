import site
import ./views/gallery { Gallery }

const config = site.Config { base: "./", wasm: ["site/src/press"] }

view Page() {
  <div class="page">
    <header class="masthead">
      <h1>"Eagle Near, Lion Far"</h1>
    </header>
    <main><Gallery/></main>
  </div>
}
