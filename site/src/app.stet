import widgets/tabs
import widgets/toasts
import widgets/tooltips
import ./keys
import ./views/card_deck { CardDeck }
import ./views/crossing_table { CrossingTable }
import ./views/desk { Desk }
import ./views/floor { Floor }
import ./views/prompt { Prompt }
import ./views/toolbar { Toolbar }
import ./views/transport { Transport }

table Screen | label: Str {
  floor      | "Floor"
  cards      | "Dancers’ cards"
}

var screen = Screen.floor

view Page() {
  <div class="app" on.keydown={keys.press(event)}>
    <header>
      <h1>"Crossing Lines " <i>"of Dancers"</i></h1>
      <tabs.Tabs
        id="screens"
        aria-label="Screens"
        items={Screen.all}
        selected={@screen}
        on.select={@screen = value}
      >
        view label(item) { {item.label} }
      </tabs.Tabs>
      <Toolbar is_on_floor={@screen == :floor}/>
    </header>
    <main>
      <tabs.Panel id="screens">
        match @screen {
          :floor => <Studio/>
          :cards => <CardDeck/>
        }
      </tabs.Panel>
    </main>
    <toasts.ToastList/>
    <tooltips.Tooltips/>
  </div>
}

view Studio() {
  <div class="studio">
    <section id="theater" class="theater dark" aria-label="Floor pattern">
      <Prompt/>
      <Floor/>
      <Transport/>
    </section>
    <Desk/>
    <CrossingTable/>
  </div>
}
