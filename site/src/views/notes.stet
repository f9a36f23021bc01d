// What was left out of a table, or changed.

const most_notes = 50

pub view Notes(notes: List<Text>) {
  if notes.is_empty() { return }
  <ul class="notes">
    for i, note in notes.first_items(most_notes) key i { <li>{note}</li> }
    if notes.size > most_notes { <li>"And {notes.size - most_notes} more."</li> }
  </ul>
}
