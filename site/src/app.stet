import icons { Icon }
import widgets/toasts
import widgets/tooltips
import ./views/details { Details }
import ./views/editor { Editor }
import ./views/outcomes { Outcomes }

view Page() {
  <div class="app">
    <header class="top-bar">
      <h1><Icon name={icons.signature}/>"Will Do"</h1>
    </header>
    <main>
      <section class="paper" aria-label="Minutes">
        <Details/>
        <Editor/>
      </section>
      <Outcomes/>
    </main>
    <toasts.ToastList/>
    <tooltips.Tooltips/>
  </div>
}
