import site
import widgets/dialog
import widgets/tabs
import widgets/toasts
import ./state/editing
import ./state/screens { Screen }
import ./state/suggestions
import ./state/writing
import ./views/editor { SnippetEditor }
import ./views/snippet_list { SnippetsScreen }
import ./views/suggestion_list { SuggestionsScreen }
import ./views/undo_keys
import ./views/write { WriteScreen }

const config = site.Config { base: "./", render: :in_browser }

view Page() {
  <div class="app" on.beforeinput={undo_keys.take_event_for_editor(event)}>
    <header class="top">
      <h1>
        <span class="logo" aria-hidden="true">"”"</span><span class="wide-only">"Ditto"</span>
      </h1>
      <tabs.Tabs
        id="screens"
        aria-label="Screens"
        items={Screen.all}
        selected={screens.showing}
        on.select={screens.show(value)}
      >
        view label(screen) {
          {screen.label}
          if screen == :suggestions and not suggestions.offered.is_empty() {
            <span class="badge primary">"{suggestions.offered.size}"</span>
          }
        }
      </tabs.Tabs>
    </header>
    <main id="main">
      <tabs.Panel id="screens">
        match screens.showing {
          :write => if writing.draft_id is not none { <WriteScreen/> }
          :snippets => <SnippetsScreen/>
          :suggestions => <SuggestionsScreen/>
        }
      </tabs.Panel>
    </main>
    if editing.opened is some(entry) { <SnippetEditor start={entry}/> }
    <dialog.ConfirmDialog/>
    <toasts.ToastList/>
  </div>
}
