// Mail that tells a customer when a reading is sent back, and when their pane is cut or turned
// away. It's written from the pane's name, circles, glass and history, which they may read anyway.
import error
import json { Json }
import smtp
import server/backend { Tx }
import server/jobs
import server/mail
import ../share/details { Message }
import ../share/history { Event }
import ../share/readings { Line }
import ../share/stock { Stock }
import ./mail_settings { Mailer }
import ./pane { Pane, Step }
import ./state { database, is_sample }

data Letter { to: Text, pane_id: Text, subject: Text, text: Text }

Letter is Json { is_saved = true }

data Letters {}

Letters is jobs.Queue {
  name = "pane_letters"
  Value = Letter
}

// Call this in the change that took the step, so that the mail goes only if that's saved. A step
// may add several entries to the history, and the first of them is at `since`.
pub fn tell_of_step(edit tx: Tx, id: Str, pane: Pane, since: Size) {
  for letter in letters(id, pane, since) { Letters {}.add(edit tx, id, letter) }
}

pub fn letters(id: Str, pane: Pane, since: Size) -> List<Letter> {
  claim every letter in result { letter.to == pane.contact.email }

  if is_sample(id) { return [] }

  circled = pane.remeasures().map(it => it.line)
  glass = pane.cutting()?.glass
  pane.history[since..].filter_map(entry => {
    (subject, text) = try wording(pane.details.name, circled, glass, entry.event)
    Letter { to: pane.contact.email, pane_id: id, subject, text }
  })
}

// Whatever else a step adds to the history, sending back, cutting and turning away each give one
// letter.
pub proof fn only_news_is_mailed(id: Text, pane: Pane, step: Step, now: Moment) {
  claim if pane.after(step, now) is some(next)
      and letters(id, next, pane.history.size) returns sent {
    is_news = step is :send_back(_, _) | :mark_cut | :turn_away(_) and not is_sample(id)
    sent.size == if is_news { 1 } else { 0 }
  }

  if pane.after(step, now) is some(next) {
    added = next.history[pane.history.size..]
    prove added.size == 0 or identical(added, [added[0]]) or identical(added, [added[0], added[1]])
  }
}

fn wording(name: Str, circled: [Line], glass: Stock?, event: Event) -> (Text, Text)? {
  match event {
    :sent_back(line, message) => {
      request = "Please take one reading of “{name}” again: {in_words(line)}."
      also_out = circled.filter(it => it != line).map(it => "\n- {in_words(it)}").join("")
      ending = if also_out.is_empty() { "." } else { ", except:{also_out}" }
      ("One reading to measure again", "{request} The others stand{ending}{remark(message)}")
    }
    :cut => {
      in_glass = if glass is some(stock) { ", in {stock.title}" } else { "" }
      ("Your glass has been cut", "The glass for “{name}” has been cut{in_glass}.")
    }
    :turned_away(message) => {
      news = "The glazier has turned away “{name}”, so no glass will be cut."
      ("Your pane has been turned away", "{news}{remark(message)}")
    }
    else => none
  }
}

fn remark(message: Message) -> Text {
  if message.is_blank() { "" } else { "\n\nThe glazier says: {message}" }
}

fn in_words(line: Line) -> Text { "{line.letter}, {line.title.lower_ascii()}" }

// Runs until the server stops. account_mail logs what's wrong with the settings.
pub fn send_queued() {
  (mailer, site_url) = (mail_settings.mailer(), mail_settings.site_url()) catch _ { return }
  Letters {}.run_calls(database, :one_peer, job => send(mailer, site_url, job))
}

// If this fails, it's called again later.
fn send(mailer: Mailer, site_url: Href, job: jobs.Job<Letter>) {
  Letter { to, pane_id, subject, text } = job.value
  address = smtp.Address.parse_international(to) else fail jobs.give_up(error.other("bad address"))
  link: Href = "{site_url}/panes/{pane_id}"
  message = smtp.Mail {
    sender: smtp.Mailbox { name: "", address: mailer.sender },
    to: [smtp.Mailbox { name: "", address }],
    subject,
    text: "{text}\n\n{link}\n",
  }

  jobs.require_sent(mail.try_send_smtp(mailer.relay, job.idempotency_key, message))
}
