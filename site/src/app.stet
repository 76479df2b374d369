import site
import widgets/toasts
import ./state/writing
import ./views/write { WriteScreen }

const config = site.Config { base: "./", render: :in_browser }

view Page() {
  <div class="app">
    <header class="top">
      <h1><span class="logo" aria-hidden="true">"”"</span>"Ditto"</h1>
    </header>
    <main>
      if writing.draft_id is not none { <WriteScreen/> }
    </main>
    <toasts.ToastList/>
  </div>
}
