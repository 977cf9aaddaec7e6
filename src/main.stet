// endorsements BOOK MAILBOX [--register FILE] [--since DATE]
import cli
import io
import system
import time { Date }
import extra/mbox
import ./book { Book }
import ./endorsements { Title }
import ./mail
import ./messages { Message }
import ./register { Entry, Register }
import ./report
import ./review

// Lists the distinct endorsements that a mailbox asks for. BOOK has a policy number on each line,
// and MAILBOX is an mbox file.
data Options {
  book: cli.File,
  mailbox: cli.File,
  month_first: Bool,    // read 03/01/2027 as March 1, and not 3 January
  register: cli.File?,  // keep the endorsements and your decisions in this CSV file
  since: Date?,         // leave mail from before this day, such as 2027-02-01, out of the report
}

Options is cli.Cli {
  book as "BOOK", mailbox as "MAILBOX", register as "--register FILE", since as "--since DATE"
}

// Only one message's bytes are held at a time, so attachments don't add up.
fn read_mailbox(path: Path, policies: Book, is_month_first: Bool) -> List<Message> {
  claim if succeeds { messages.are_numbered(result) }

  var file = io.reader(path), reader = mbox.Reader.new(), mailbox = List<Message>()
  reader.max_message_bytes = system.no_limit
  var is_mid_line = false
  loop {
    raw = reader.next(() => {
      chunk = try file.next()
      if chunk.last() is some(byte) { is_mid_line = byte != '\n' }
      chunk
    }) else break

    mailbox.push(messages.read(mail.decode(raw, mailbox.size + 1), policies, is_month_first))
  }

  // The file was cut off.
  if is_mid_line and edit mailbox.last() is some(last) { last.is_damaged = true }
  mailbox
}

// A spreadsheet may save the clients' names in another charset, and only the numbers matter here.
fn read_book(path: Path) -> Book { Book.parse(io.read(path).utf8_lossy()) }

// Returns the register as it was saved. That's what the next run will read, so it reports the same.
fn keep_register(path: Path, entries: Map<Title, Entry>, is_month_first: Bool) -> Register {
  var saved = Register {}
  io.update(path, contents => {
    text = register.updated(contents else [], entries, is_month_first)
    saved = Register.parse(text, is_month_first)
    text.into_bytes()
  })

  saved
}

fn stop(exit_code: u8, message: Str) -> u8 {
  io.report(exit_code, "endorsements: {system.unquoted_line(message)}")
}

fn main() -> u8 {
  // A file is only ever replaced whole, so a run that's cut short can't leave part of a register.
  claim never uses files except [files.read, io.update]

  options = cli.read<Options>("endorsements") catch e { return cli.report(e) }
  policies = read_book(options.book.path()) catch e { return stop(2, "{e}") }
  mailbox = read_mailbox(options.mailbox.path(), policies, options.month_first) catch e {
    return stop(2, "{e}")
  }

  result = review.of(mailbox)
  var kept: Register? = none
  if options.register is some(file) {
    entries = register.entries_of(result.listed(), mailbox)
    kept = keep_register(file.path(), entries, options.month_first) catch e {
      return match e {
        register.Problem(problem) => stop(2, "{problem}")
        io.Error(error) => stop(3, "the register can't be written: {error}")
      }
    }
  }

  io.write_stdout(report.text(result, mailbox, kept, options.since)) catch e {
    return stop(3, "the report is incomplete: {e}")
  }

  0
}
