// The draft that's open, and what each event in its textarea does.
import page
import widgets/toasts
import ../change { Change }
import ../history { History }
import ../pad/document { Document }
import ../pad/pad { Pad }
import ../pad/trigger { Trigger }
import ../snippets/snippet { Snippet }
import ../span { Span }
import ./drafts
import ./shelf
import ./text_field
import ./welcome

pub var draft_id: Text? = none  // It's none until the drafts have loaded.
pub var current = Pad {}
pub var steps = History<Pad>()

// The textarea's text while a word is being composed or dragged. Changing it then would break the
// word off, or lose the place to drop it, so the pad catches up afterward.
var pending: Text? = none

pub live text = @pending else @current.document.text()
pub live ready = if @pending is none { @current.trigger(shelf.library) } else { none }

// The document as the textarea has it, so that the colors stay in place while a word is composed.
pub live shown = if @pending is some(after) { @current.overtyped(after) } else { @current.document }

live saved = drafts.all.get(@draft_id else "")?.document else Document()

task open_first {
  await until not drafts.is_loading
  welcome.add_examples_once()
  open_newest()
}

task follow_other_tabs {
  restart on @saved
  if @saved != @current.document { load() }
}

pub fn open(id: Str) {
  @draft_id = id
  load()
  save_and_show()
}

pub fn open_new() { open(page.uuid()) }

fn open_newest() { open(drafts.newest_first.first() else page.uuid()) }

fn load() {
  (@current, @steps, @pending) = (Pad.open(@saved), History<Pad>(), none)
  update_field()
}

pub action delete_draft() {
  overlap if running

  id = copy (@draft_id else return)
  draft = copy (drafts.all.get(id) else return)
  drafts.remove(id)
  open_newest()
  if await toasts.show_with_button("Deleted “{draft.title()}”.", "Restore") {
    // Another tab that had the draft open may have started a new text under its id.
    free_id = if drafts.all.has(id) { page.uuid() } else { id }
    drafts.put(free_id, draft)
    open(free_id)
  }
}

pub fn remove_examples() {
  for id in drafts.example_ids { drafts.remove(id) }
  if @saved != @current.document { open_newest() }
}

pub fn note_selection() { @current.select(settled_selection() else return) }

pub fn note_click() { @current.click(settled_selection() else return) }

fn settled_selection() -> Span? {
  if @pending is none { text_field.selection("pad", @text) } else { none }
}

pub fn take_input(after: Str, is_unfinished: Bool) {
  @pending = if is_unfinished { after } else { none }
  if is_unfinished { return }

  caret = text_field.selection("pad", after)?.to else after.size
  (before, found) = (@current, @ready)
  (made, unlinked) = @current.follow(after, caret)
  report_unlinked(unlinked)
  record_edit(before, made)
  is_at_caret = made.span == before.selection and made.end() == caret
  if found is some(abbreviation) and made.ends_word() and is_at_caret { expand(abbreviation) }
  save_and_show()
}

// A key that leaves the draft as it was is no step to undo.
fn record_edit(before: Pad, change: Change) {
  if before.document == @current.document { return }
  @steps.record_edit(before, change, before.selection, @current.selection)
}

fn report_unlinked(labels: [Text]) {
  for label in labels {
    toasts.show("A copy of {label} is no longer linked.", kind: :warning)
  }
}

pub fn catch_up() {
  if @pending is some(after) { take_input(after, false) }
}

pub fn stop_erasing() { @current.stop_erasing() }

// Makes an edit that the textarea wouldn't.
pub fn apply(change: Change) {
  before = copy @current
  report_unlinked(@current.apply(change))
  record_edit(before, change)
  save_and_show()
}

// Returns false if Shift+Enter should do what Enter does.
pub fn break_line() -> Bool {
  before = copy @current
  if not @current.break_line() { return false }
  record_edit(before, Change { span: before.selection, typed: "\n" })
  save_and_show()
  true
}

// Returns false if the pad has no use for the key, which then moves the focus as usual.
pub fn press_tab(is_backward: Bool) -> Bool {
  if not is_backward and @ready is some(found) {
    expand(found)
  } else if not (if is_backward { @current.go_back() } else { @current.go_forward() }) {
    return false
  }

  save_and_show()
  true
}

pub fn choose(option: Str) {
  @steps.record(@current)
  @current.fill(option)
  _ = @current.go_forward()
  save_and_show()
}

// Returns false if there's nothing to separate.
pub fn separate() -> Bool {
  before = copy @current
  if not @current.separate() { return false }
  @steps.record(before)
  save_and_show()
  true
}

pub fn step_out() {
  @current.step_out()
  save_and_show()
}

pub fn insert(snippet: Snippet) {
  @steps.record(@current)
  (unlinked, filled) = @current.insert(shelf.passage_for(snippet.parts, Clock.now()))
  report_unlinked(unlinked)
  report_filled(filled)
  save_and_show()
}

fn expand(found: Trigger) {
  @steps.record(@current)
  passage = shelf.passage_for(found.snippet.parts, Clock.now())
  report_filled(@current.expand(found.span, passage, found.adds_capital))
}

// What the letter says may be wrong for the new passage, and Tab won't stop there.
fn report_filled(labels: [Text]) {
  last = labels.last() else return
  others = labels[..labels.size - 1].join(", ")
  names = if others.is_empty() { "{last} was" } else { "{others} and {last} were" }
  toasts.show("{names} filled in from this letter.")
}

pub fn undo() {
  _ = @steps.undo(edit @current)
  @current.stop_erasing()
  save_and_show()
}

pub fn redo() {
  _ = @steps.redo(edit @current)
  @current.stop_erasing()
  save_and_show()
}

pub fn update_field() { text_field.show("pad", @text, @current.selection) }

// Every change to the pad ends here.
fn save_and_show() {
  @pending = none
  drafts.save(@draft_id else return, @current.document)
  update_field()
  Window.focus("pad")
  Window.scroll_into_view("caret")
}
