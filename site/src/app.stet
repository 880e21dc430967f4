import icons { Icon }
import widgets/toasts
import ./views/details { Details }
import ./views/editor { Editor }

view Page() {
  <div class="app">
    <header class="top-bar">
      <h1><Icon name={icons.signature}/>"Will Do"</h1>
    </header>
    <main>
      <section class="paper" aria-label="Minutes">
        <Details/>
        <Editor/>
      </section>
    </main>
    <toasts.ToastList/>
  </div>
}
