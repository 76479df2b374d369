import icons { Icon }
import router
import widgets/dialog
import widgets/toasts
import ../snippets/entry { Entry }
import ../state/editing
import ../state/shelf
import ./insert_bar { InsertBar }
import ./undo_keys
import ./wording { Preview }

pub view SnippetEditor(start: Entry) {
  var has_tried = false
  live entry = editing.current
  live problem = @entry.problem(shelf.library)
  live heading = if start.replacing is none { "New snippet" } else { "Edit snippet" }

  task guard_changes {
    run while @entry != start
    await router.ask_before_leaving("Leave without saving this snippet?")
  }

  // If it can't be saved, the reason is on show in the preview's place.
  action save() {
    skip if running

    @has_tried = true
    snippet = @entry.to_snippet(shelf.library) catch _ { return Window.scroll_into_view("outcome") }
    if start.is_out_of_date(shelf.library) and not await may_replace_newer() { return }
    shelf.save(snippet, replacing: start.replacing) catch refusal {
      return toasts.show(refusal.message(), kind: :error)
    }

    editing.close()
    if shelf.cannot_save {
      toasts.show(
        "“{snippet.abbreviation}” isn’t saved, and only works in this tab.",
        kind: :warning,
      )
    } else {
      toasts.show("Saved. Type “{snippet.abbreviation}” and a space to use it.", kind: :success)
    }
  }

  action cancel() {
    skip if running

    if @entry == start
        or await dialog.confirm(
          "Discard your changes?",
          accept: "Discard",
          decline: "Keep editing",
          is_destructive: true,
        ) {
      editing.close()
    }
  }

  <dialog.Dialog
    class="editor"
    aria-label={@heading}
    on.close={cancel()}
    on.keydown={undo_keys.take_key(event)}
  >
    <form on.submit={save()} on.compositionend={editing.end_composing()}>
      <h2>{@heading}</h2>
      <div class="fields">
        <label>
          "Abbreviation"
          <input
            id="abbreviation"
            autofocus
            autocomplete="off"
            autocapitalize="off"
            spellcheck="false"
            value={@entry.abbreviation}
            on.beforeinput={editing.note_selection(:abbreviation)}
            on.input={editing.take_input(:abbreviation, value, event.is_composing)}
          />
        </label>
        <label>
          "Title"
          <input
            id="title"
            autocomplete="off"
            placeholder="Optional"
            value={@entry.title}
            on.beforeinput={editing.note_selection(:title)}
            on.input={editing.take_input(:title, value, event.is_composing)}
          />
        </label>
        <label class="full">
          "Text"
          <textarea
            id="source"
            required
            placeholder={`Dear {Name}, …`}
            value={@entry.source}
            on.beforeinput={editing.note_selection(:source)}
            on.input={editing.take_input(:source, value, event.is_composing)}
          ></textarea>
        </label>
        <div class="full"><InsertBar entry={@entry}/></div>
      </div>
      <div id="outcome" class="outcome">
        match @problem {
          some(:refused(:includes_itself(chain))) => <LoopDiagram chain={chain}/>
          some(problem) if problem != :no_abbreviation or @has_tried => <p
            class="alert danger"
            role="alert"
          >
            {problem.message()}
          </p>
          else => {
            <h3>"Today it expands to"</h3>
            <Preview parts={@entry.parts()}/>
          }
        }
      </div>
      <footer>
        <button type="button" on.click={cancel()}>"Cancel"</button>
        <button class="primary">"Save snippet"</button>
      </footer>
    </form>
  </dialog.Dialog>
}

fn may_replace_newer() -> Bool {
  await dialog.confirm(
    "Replace the newer version?",
    detail: "This snippet has been changed in another tab since you opened it.",
    accept: "Replace",
    decline: "Keep editing",
    is_destructive: true,
  )
}

view LoopDiagram(chain: [Text]) {
  <div class="loop" role="alert">
    <strong>"A snippet can’t include itself"</strong>
    <ol>
      for step, abbreviation in chain key step {
        <li>
          if step > 0 { <small><Icon name={icons.arrow_down}/>"includes "</small> }
          <code class="abbreviation">{abbreviation}</code>
        </li>
      }
    </ol>
    <p>"It would never finish expanding. Take out one of these links to save it."</p>
  </div>
}
