import icons { Icon }
import ./views/editor { Editor }

view Page() {
  <div class="app">
    <header class="top-bar">
      <h1><Icon name={icons.signature}/>"Will Do"</h1>
    </header>
    <main>
      <section class="paper" aria-label="Minutes"><Editor/></section>
    </main>
  </div>
}
