// How often a bride has changed her date or hem, which may show that she's guessing at another's.
import locale
import ../../src/brides
import ../../src/history { Changes }

pub fn changes_text(changes: Changes) -> Text {
  "{changes.count.with_noun("change", "changes")} of date or hem"
}

pub view ChangesNote(bride_id: Text, changes: Changes) {
  var is_open = false

  if changes.has_earlier_entries {
    <button class="link changes" aria-expanded={@is_open} on.click={@is_open = not @is_open}>
      {changes_text(changes)}
    </button>
    if @is_open { <EarlierEntries bride_id={bride_id}/> }
  } else if changes.count > 0 {
    <span class="changes muted">{changes_text(changes)}</span>
  }
}

view EarlierEntries(bride_id: Text) {
  live entries = Server.brides.earlier_entries(bride_id)

  if @entries is some(entries) {
    <ol class="earlier muted" aria-label="Her earlier dates and hems, newest first">
      for i, entry in entries key i {
        <li>"Was {locale.date(entry.wedding)} · hem {entry.hem} cm"</li>
      }
    </ol>
  }
}
