// Turns an HTML body into the plain text that a mail program would have sent in its place.
import html

// What's inside a blockquote gets a quote mark, a list's items get a dash, and what's struck out
// is left out.
pub fn convert(source: Str) -> Text {
  var page = Page {}, position = 0
  ignored = lone_paragraph_tags(source)
  for token in html.tokenizer(source) {
    position += 1
    if ignored.has(position) { continue }
    match token {
      :start(tag) => if not (tag.is_self_closing and role(tag.name) == :struck) {
        page.open(tag.name)
      }
      :end(name) => page.close(name)
      :text(text) => page.add_text(text)
      :comment(_) => {}
    }
  }

  page.end_line()
  page.done
}

// What a table's cell has had so far. `start` and `end` are the positions of its paragraph's tags.
type CellContent = nothing | open_paragraph(start: Int) | paragraph(start: Int, end: Int) | other

// Returns the positions, from 1, of the tags of each paragraph that's all of a cell. A cell with
// more may be a whole letter, whose paragraphs matter.
fn lone_paragraph_tags(source: Str) -> Set<Int> {
  var tags = Set<Int>(), cell = CellContent.other, position = 0
  for token in html.tokenizer(source) {
    position += 1
    (name, is_start) = match token {
      :start(tag) => (tag.name[..], true)
      :end(name) => (name[..], false)
      :text(text) if cell is not :open_paragraph(_) and not text.chars.all(is_space) => {
        cell = :other
        continue
      }
      :text(_) | :comment(_) => continue
    }

    match (name, is_start, cell) {
      ("p", true, :nothing) => cell = :open_paragraph(position)
      ("p", false, :open_paragraph(start)) => cell = :paragraph(start, position)
      ("p", _, _) | ("table", true, _) => cell = :other
      ("td" | "th" | "tr" | "table", _, _) => {
        if cell is :open_paragraph(start) { tags.add(start) }
        if cell is :paragraph(start, end) { tags.extend([start, end]) }
        cell = if is_start and name != "tr" { :nothing } else { :other }
      }
      else => {}
    }
  }

  tags
}

fn is_space(char: Char) -> Bool { char.is_space() or char == '\u{a0}' }

type Role =
  | hidden
  | struck
  | quote
  | preformatted
  | paragraph
  | line
  | item
  | cell
  | line_break
  | in_line

table role(name: Str) -> Role {
  "script" or "style" or "title" => :hidden
  "s" or "strike" or "del"       => :struck
  "blockquote"                   => :quote
  "pre"                          => :preformatted
  "p" or "hr" or "h1" or "h2" or "h3" or "h4" or "table" => :paragraph
  "div" or "tr" or "ul" or "ol" or "dt" or "dd" => :line
  "li"                           => :item
  "td" or "th"                   => :cell
  "br"                           => :line_break
  else                           => :in_line
}

type Page {
  done: Text = "",
  line: Text = "",
  quote_depth: Int = 0,
  struck_depth: Int = 0,
  has_struck_text: Bool = false,  // Some of this line was left out.
  is_hidden: Bool = false,
  is_preformatted: Bool = false,
}

fn Page.open(edit self, name: Str) {
  match role(name) {
    :hidden => @is_hidden = true
    :struck => @struck_depth += 1
    :quote => {
      @end_line()
      @quote_depth += 1
    }
    :preformatted => {
      @end_line()
      @is_preformatted = true
    }
    :paragraph | :line => @end_line()
    :item => {
      @end_line()
      @line = "- "
    }
    :cell => @add_space()
    :line_break => if @has_struck_text { @end_line() } else { @break_line() }
    :in_line => {}
  }
}

fn Page.close(edit self, name: Str) {
  match role(name) {
    :hidden => @is_hidden = false
    :struck => if @struck_depth > 0 { @struck_depth -= 1 }
    :quote => {
      @end_line()
      if @quote_depth > 0 { @quote_depth -= 1 }
    }
    :preformatted => {
      @end_line()
      @is_preformatted = false
    }
    :paragraph => {
      @end_line()
      @break_line()
    }
    :line | :item => @end_line()
    :cell | :line_break | :in_line => {}
  }
}

fn Page.add_text(edit self, text: Str) {
  if @is_hidden { return }
  if @struck_depth > 0 {
    @has_struck_text = true
    return
  }

  for char in text.chars {
    if char == '\n' and @is_preformatted {
      @break_line()
    } else if is_space(char) {
      @add_space()
    } else {
      @line.push_char(char)
    }
  }
}

fn Page.add_space(edit self) {
  if @line != "" and not @line.ends_with(" ") { @line.add(" ") }
}

// Ends the line if it has text. An item's dash waits for the text, which may be in a block of its
// own. A line that's all struck out leaves nothing, so that it doesn't cut a list in two.
fn Page.end_line(edit self) {
  if not @line.is_blank() and @line.trim_end() != "-" { @break_line() }
  if @has_struck_text { @line.clear() }
  @has_struck_text = false
}

// Two marks are enough to keep a quote apart from the one around it, however deep it is.
fn Page.break_line(edit self) {
  marks = if @quote_depth == 0 { "" } else if @quote_depth % 2 == 1 { "> " } else { ">> " }
  @done.add(marks + @line.trim_end() + "\n")
  @line.clear()
  @has_struck_text = false
}
