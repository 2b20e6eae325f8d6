import widgets/toasts
import ./views/masthead { Masthead }
import ./views/paste_step { PasteStep }

view Page() {
  <div class="app">
    <Masthead/>
    <main><PasteStep/></main>
    <toasts.ToastList/>
  </div>
}
