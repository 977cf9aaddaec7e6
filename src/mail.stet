// Decodes a message from the mailbox into its sender, date, subject and text.
import time
import zone
import extra/mbox
import extra/mime
import ./html_text

// Messages are ordered by `at`. `date` is the day on the sender's own calendar.
pub data Sent { at: Moment, date: time.Date }

// What the report shows of a message. `number` is its place in the mailbox, from 1.
pub data Heading { number: Int, sent: Sent?, sender: Text, subject: Text }

pub data Mail {
  heading: Heading,
  is_reply: Bool = false,  // A reply, a receipt or a forward, so its subject is someone else's.
  text: Text = "",
  attached: Text = "",  // The subjects and text of messages that were forwarded as attachments.
  is_damaged: Bool = false,  // Some of its text may be missing.
}

pub fn decode(message: mbox.Message, number: Int) -> Mail {
  claim result.heading.number == number

  (root, problems) = mime.parse(message.bytes, mime.Limits {})
  subject = root.headers.get_text("subject") else ""
  senders = mime.parse_mailboxes_lossy(root.headers.get("from") else [])
  sender = if senders.first() is some(first) { first.address } else { message.sender }

  var attached = "", is_damaged = not problems.is_empty()
  text = body_text(root, edit is_damaged)
  add_attached(root, max_forward_depth, edit attached, edit is_damaged)
  Mail {
    heading: Heading { number, sent: sent(root.headers, message.received_at), sender, subject },
    is_reply: answers_another(root.headers) or has_reply_prefix(subject),
    text,
    attached,
    is_damaged,
  }
}

// Each level may be decoded into a copy of its own, so a hostile message needs a limit.
const max_forward_depth = 20

fn sent(headers: mime.Headers, received_at: Moment?) -> Sent? {
  if zone.parse_email_date(headers.get_text("date") else "") is some(parsed) {
    local = parsed.local_time()
    return Sent { at: parsed.moment() else local.date.at(local.time), date: local.date }
  }

  received_at.map(at => Sent { at, date: time.date(at) })
}

// A web form's mail is "auto-generated", and its subject is its own.
fn answers_another(headers: mime.Headers) -> Bool {
  headers.get("in-reply-to") is not none
    or headers.get("references") is not none
    or (headers.get_text("auto-submitted") else "").lower_ascii().starts_with("auto-replied")
    or headers.content_type() == "multipart/report"
}

pub fn is_forward_subject(subject: Str) -> Bool {
  subject.trim_start().lower_ascii().cut(':') is ("fw" | "fwd" | "wg" | "tr", some(_))
}

const word_breaks = ascii_set_where(c => not (c.is_letter() or c.is_digit()))

fn has_reply_prefix(subject: Str) -> Bool {
  lower = subject.lower_ascii()
  (labels, some(_)) = lower.cut_last(':') else return false
  labels.split(':').any(label => is_reply_label(label))
}

// Such as the "[EXT]Re[2]" of "[EXT]Re[2]: Van".
fn is_reply_label(label: Str) -> Bool {
  said = label.split_in(word_breaks).filter(word => word.size > 1)
  said is [.., "re" | "fw" | "fwd" | "aw" | "wg" | "tr" | "sv"]
    | [.., "automatic" | "auto", "reply"]
    | [.., "autoreply" | "undeliverable" | "recall"]
    | [.., "of", "office"]
    | [.., "returned", "mail"]
    | ["read" | "delivered"]
    | ["not", "read"]
}

// The parts are joined, so that a forward marker in one covers those after it.
fn body_text(message: mime.Part, edit is_damaged: Bool) -> Text {
  var text = ""
  for part in message.body_parts("text/plain") {
    _ = part.decoded_body_strict() catch _ { is_damaged = true }
    content = part.text_lossy()
    is_html = part.headers.content_type() == "text/html"
    text.add(if is_html { html_text.convert(content) } else { content })
    text.add("\n")
  }

  text
}

fn add_attached(message: mime.Part, depth_left: Int, edit text: Text, edit is_damaged: Bool) {
  for part in message.attachments() {
    if not is_message(part.headers) { continue }
    if depth_left == 0 {
      is_damaged = true
      return
    }

    bytes = part.decoded_body_lossy()
    (inner, problems) = mime.parse(bytes, mime.Limits {})
    if not problems.is_empty() { is_damaged = true }
    subject = inner.headers.get_text("subject") else ""
    text.add("\nSubject: {subject}\n\n{body_text(inner, edit is_damaged)}")
    add_attached(inner, depth_left - 1, edit text, edit is_damaged)
  }
}

fn is_message(headers: mime.Headers) -> Bool {
  headers.content_type() is "message/rfc822" | "message/global"
    or (headers.file_name() is some(name) and name.lower_ascii().ends_with(".eml"))
}
