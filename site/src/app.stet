// Exam Hall Seating. The rules are in rules/, what the page remembers is in state/, and what it
// draws is in views/.
import site
import ./views/hall { Hall }

const config = site.Config { base: "./" }

view Page() {
  <div class="app">
    <header class="masthead"><h1>"Exam Hall Seating"</h1></header>
    <main><Hall/></main>
  </div>
}
