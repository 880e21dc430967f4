import widgets/dialog
import widgets/toasts
import widgets/tooltips
import ./notebook
import ./views/details { Details }
import ./views/editor { Editor }
import ./views/outcomes { Outcomes }
import ./views/top_bar { TopBar }
import ./views/undo_controls

claim before notebook.delete(_) { dialog.confirm returned true }

view Page() {
  <div class="app" on.keydown={if not event.in_text_field { undo_controls.hear_key(event) }}>
    <TopBar/>
    if notebook.is_ready {
      <main key={notebook.open_id}>
        <section class="paper" aria-label="Minutes">
          <Details/>
          <Editor/>
        </section>
        <Outcomes/>
      </main>
    }
    <dialog.ConfirmDialog/>
    <toasts.ToastList/>
    <tooltips.Tooltips/>
  </div>
}
