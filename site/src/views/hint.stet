import icons { Icon }
import widgets/shortcuts
import ../state/writing

pub const separate_keys = "mod+shift+l"

// Says what the next key will do. Its buttons stand in for Tab on a phone.
pub view Hint() {
  live document = writing.current.document
  live waiting = @document.count_to_fill()

  <footer class="hint">
    <div class="advice">
      <p role="status">
        if writing.ready is some(found) {
          <strong>{found.snippet.name()}</strong>
          <span><kbd>"Space"</kbd>" or "<kbd>"Tab"</kbd>" expands it"</span>
        } else if writing.current.active is some(index)
            and @document.field_at(index) is some(field) {
          links = @document.link_count(index)
          <strong>{field.label}</strong>
          if links > 1 {
            <span class="links"><Icon name={icons.link}/>"in {links} places"</span>
          }
          if not field.options.is_empty() { <span>"Pick one, or type your own"</span> }
          <span class="wide-only"><kbd>"Tab"</kbd>" next "<kbd>"Esc"</kbd>" step out"</span>
          <span class="wide-only"><kbd>"Shift+Enter"</kbd>" new line"</span>
        } else if @waiting > 0 {
          "Click a blank to fill it in."
        } else {
          "Type an abbreviation, then a space."
        }
      </p>
      if writing.current.can_separate() {
        <span class="separate">
          <button class="small" on.click={_ = writing.separate()}>"Separate"</button>
          <span class="wide-only"><shortcuts.KeyCaps keys={separate_keys}/></span>
        </span>
      }
    </div>
    if @document.has_blanks() {
      <span class="badge" class.warning={@waiting > 0} class.success={@waiting == 0}>
        if @waiting > 0 {
          "{@waiting.with_noun("blank", "blanks")} to fill"
        } else {
          "All filled in"
        }
      </span>
      <button
        class="ghost icon small"
        aria-label="Previous blank"
        on.click={_ = writing.press_tab(true)}
      >
        <Icon name={icons.chevron_left}/>
      </button>
      <button
        class="ghost icon small"
        aria-label="Next blank"
        on.click={_ = writing.press_tab(false)}
      >
        <Icon name={icons.chevron_right}/>
      </button>
    }
  </footer>
}
