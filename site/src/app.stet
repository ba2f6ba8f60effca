// A desk for reviewing trackside sound traces, and working out a site's level from the valid
// passes.
import icons { Icon }
import site
import ./desk
import ./peak_panel { PeakPanel }
import ./queue { Queue }

const config = site.Config { base: "./" }

view Page() {
  <div class="app">
    <header class="bar">
      <h1><Icon name={icons.train_front}/>"Pass Review"</h1>
    </header>
    <main class="workbench">
      <Queue/>
      if desk.selected is some(pass) { <PeakPanel pass={pass}/> }
    </main>
  </div>
}
