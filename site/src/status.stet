// Where a pane stands and how it got there, in words.
import locale
import ../../share/history { Entry, Event, Status }

pub table customer_label(status: Status) -> Str {
  :checking    => "With the glazier"
  :remeasuring => "Please measure again"
  :approved    => "Approved"
  :cut         => "Cut"
  :cancelled   => "Cancelled"
  :turned_away => "Turned away"
}

pub table glazier_label(status: Status) -> Str {
  :checking    => "To check"
  :remeasuring => "With customer"
  :approved    => "To cut"
  :cut         => "Cut"
  :cancelled   => "Cancelled"
  :turned_away => "Turned away"
}

table tone(status: Status) -> Literal {
  :checking    => "primary"
  :remeasuring => "danger"
  :approved    => "success"
  else         => "finished"
}

pub view StatusBadge(status: Status, label: Str) {
  <span class="badge {tone(status)}">{label}</span>
}

// What the glazier said as she turned a pane away, if she did.
pub view PartingMessage(history: List<Entry>) {
  if history.last()?.event is some(:turned_away(message)) and not message.is_blank() {
    <div class="parting">
      <small class="muted">"The glazier's message"</small>
      <blockquote>{message}</blockquote>
    </div>
  }
}

pub view History(entries: List<Entry>) {
  <div class="stack part">
    <h2>"What has happened"</h2>
    <ol class="history">
      for i, entry in entries key i {
        <li><span>{in_words(entry.event)}</span><time>{locale.date_time(entry.at)}</time></li>
      }
    </ol>
  </div>
}

fn in_words(event: Event) -> Text {
  match event {
    :sent => "Sent to the glazier"
    :measured(line, before, after) if before == after =>
      "{line.letter} measured again, and still {after} mm"
    :measured(line, before, after) => "{line.letter} changed from {before} to {after} mm"
    :details_changed => "Details changed"
    :sent_back(line, message) if message.is_blank() => "{line.letter} sent back"
    :sent_back(line, message) => "{line.letter} sent back: “{message}”"
    :uncircled(line) => "{line.letter} no longer needs measuring again"
    :approved => "Approved"
    :approval_withdrawn => "Approval withdrawn"
    :glass_changed(glass) => "Glass changed to {glass.title}"
    :cut => "Glass cut"
    :cancelled => "Cancelled"
    :turned_away(message) if message.is_blank() => "Turned away"
    :turned_away(message) => "Turned away: “{message}”"
  }
}
