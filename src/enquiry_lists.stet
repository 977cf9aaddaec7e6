// Finds the list below a heading that asks the price or says not to, and joins it to that heading.
part of paragraphs

// How a line is marked as an item of a list.
type Bullet = number | sign | unmarked

fn bullet_of(line: Str) -> Bullet {
  text = line.trim()
  if strip_bullet(text) is none { :unmarked } else if text[0].is_digit() { :number } else { :sign }
}

fn opens_item(text: Str) -> Bool {
  word = first_word(text.trim())
  vocabulary.action_of(word) is not none or vocabulary.opens_phrasal_verb(word)
}

// Whether the line may be the heading of a list below it. An item isn't the next one's heading.
fn leads_list(text: Str, below: [Str]) -> Bool {
  first = below.first_where(line => not line.is_blank()) else return false
  bullet = bullet_of(first)
  is_open = bullet != :unmarked and ["?", " to", " not", "n't"].any(end => text.ends_with(end))
  (if bullet == :unmarked { opens_item(first) } else { bullet != bullet_of(text) })
    and not is_subject_line(text)
    and (text.ends_with(":") or is_open or enquiries.points_to_list(words.split(text)))
}

// If the runs end with the heading of an enquiry, joins the list below to that, and returns how
// many lines it took.
fn take_enquiry(edit runs: Paragraph, below: [Str]) -> Int? {
  last = try runs.last()
  heading = try split_at_stops(last.text.last_bytes(max_request_bytes)).last()
  if not enquiries.is_heading(heading) { return none }

  // A heading with the list's verb, as in "please add at that price:", is read as one sentence.
  first = below.first_where(line => not line.is_blank()) else ""
  if has_verb(heading) and not has_verb(first) { return none }
  (items, size) = list_at(below)
  above = Piece { text: last.text.trim_suffix(heading), kind: last.kind }
  _ = runs.pop()
  runs += [above, Piece { text: "{heading} {items.join("; ")}", kind: :enquiry }]
  size
}

fn has_verb(text: Str) -> Bool {
  words.split(text).any(word => opens_item(word) or vocabulary.action_done(word) is not none)
}

// Returns the items of the list that the lines begin with, and how many lines those take up.
fn list_at(lines: [Str]) -> (List<Text>, Int) {
  bullet = bullet_of(lines.first_where(line => not line.is_blank()) else "")
  var items = List<Text>(), size = 0
  for at, line in lines {
    text = line.words().list().join(" ")
    if text == "" { continue }
    is_after_gap = at > size and not items.is_empty()
    is_item =
      bullet_of(text) == bullet and (bullet != :unmarked or (opens_item(text) and not is_after_gap))
    if is_item {
      if edit items.last() is some(item) and item.ends_with(".") { _ = item.pop() }
      items.push(strip_bullet(text) else text[..])
    } else if not is_after_gap
        and goes_on_with_item(line, next: lines.get(at + 1) else "")
        and edit items.last() is some(item) {
      item.add(" {text}")
    } else {
      break
    }

    size = at + 1
  }

  (items, size)
}

// A line that begins as a sentence does is only the rest of an item if another item follows it.
fn goes_on_with_item(line: Str, next: Str) -> Bool {
  word = first_word(line.trim())
  if bullet_of(line) != :unmarked { return line.starts_with(" ") }
  if bullet_of(next) != :unmarked { return not (opens_request(line) or line.ends_with(":")) }
  word is not ("please" | "kindly" | "can" | "could")
    and (not begins_with_capital(line) or words.has_digit(word))
}
