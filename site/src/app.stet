import widgets/tooltips
import ./views/floor { Floor }
import ./views/transport { Transport }

view Page() {
  <div class="app">
    <header>
      <h1>"Crossing Lines " <i>"of Dancers"</i></h1>
    </header>
    <main>
      <section class="theater dark" aria-label="Floor pattern">
        <Floor/>
        <Transport/>
      </section>
    </main>
    <tooltips.Tooltips/>
  </div>
}
