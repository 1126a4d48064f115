import widgets/toasts
import widgets/tooltips
import ./views/crossing_table { CrossingTable }
import ./views/desk { Desk }
import ./views/floor { Floor }
import ./views/prompt { Prompt }
import ./views/toolbar { Toolbar }
import ./views/transport { Transport }

view Page() {
  <div class="app" on.keydown.escape={floor.let_go()}>
    <header>
      <h1>"Crossing Lines " <i>"of Dancers"</i></h1>
      <Toolbar/>
    </header>
    <main class="studio">
      <section class="theater dark" aria-label="Floor pattern">
        <Prompt/>
        <Floor/>
        <Transport/>
      </section>
      <Desk/>
      <CrossingTable/>
    </main>
    <toasts.ToastList/>
    <tooltips.Tooltips/>
  </div>
}
