// Turns an HTML body into the plain text that a mail program would have sent in its place.
import html

// What's inside a blockquote gets a quote mark, a list's items get a dash, and what's struck out
// is left out.
pub fn convert(source: Str) -> Text {
  var page = Page {}
  for token in html.tokenizer(source) {
    match token {
      :start(tag) => if not (tag.is_self_closing and role(tag.name) == :struck) {
        page.open(tag.name)
      }
      :end(name) => page.close(name)
      :text(text) => page.add_text(text)
      :comment(_) => {}
    }
  }

  page.end_line()
  page.done
}

type Role =
  | hidden
  | struck
  | quote
  | preformatted
  | paragraph
  | line
  | item
  | cell
  | line_break
  | in_line

table role(name: Str) -> Role {
  "script" or "style" or "title" => :hidden
  "s" or "strike" or "del"       => :struck
  "blockquote"                   => :quote
  "pre"                          => :preformatted
  "p" or "hr" or "h1" or "h2" or "h3" or "h4" or "table" => :paragraph
  "div" or "tr" or "ul" or "ol" or "dt" or "dd" => :line
  "li"                           => :item
  "td" or "th"                   => :cell
  "br"                           => :line_break
  else                           => :in_line
}

type Page {
  done: Text = "",
  line: Text = "",
  quote_depth: Int = 0,
  struck_depth: Int = 0,
  has_struck_text: Bool = false,  // Some of this line was left out.
  is_hidden: Bool = false,
  is_preformatted: Bool = false,
}

fn Page.open(edit self, name: Str) {
  match role(name) {
    :hidden => @is_hidden = true
    :struck => @struck_depth += 1
    :quote => {
      @end_line()
      @quote_depth += 1
    }
    :preformatted => {
      @end_line()
      @is_preformatted = true
    }
    :paragraph | :line => @end_line()
    :item => {
      @end_line()
      @line = "- "
    }
    :cell => @add_space()
    :line_break => if @has_struck_text { @end_line() } else { @break_line() }
    :in_line => {}
  }
}

fn Page.close(edit self, name: Str) {
  match role(name) {
    :hidden => @is_hidden = false
    :struck => if @struck_depth > 0 { @struck_depth -= 1 }
    :quote => {
      @end_line()
      if @quote_depth > 0 { @quote_depth -= 1 }
    }
    :preformatted => {
      @end_line()
      @is_preformatted = false
    }
    :paragraph => {
      @end_line()
      @break_line()
    }
    :line | :item => @end_line()
    :cell | :line_break | :in_line => {}
  }
}

fn Page.add_text(edit self, text: Str) {
  if @is_hidden { return }
  if @struck_depth > 0 {
    @has_struck_text = true
    return
  }

  for char in text.chars {
    if char == '\n' and @is_preformatted {
      @break_line()
    } else if char.is_space() or char == '\u{a0}' {
      @add_space()
    } else {
      @line.push_char(char)
    }
  }
}

fn Page.add_space(edit self) {
  if @line != "" and not @line.ends_with(" ") { @line.add(" ") }
}

// Ends the line if it has text. An item's dash waits for the text, which may be in a block of its
// own. A line that's all struck out leaves nothing, so that it doesn't cut a list in two.
fn Page.end_line(edit self) {
  if not @line.is_blank() and @line.trim_end() != "-" { @break_line() }
  if @has_struck_text { @line.clear() }
  @has_struck_text = false
}

// Two marks are enough to keep a quote apart from the one around it, however deep it is.
fn Page.break_line(edit self) {
  marks = if @quote_depth == 0 { "" } else if @quote_depth % 2 == 1 { "> " } else { ">> " }
  @done.add(marks + @line.trim_end() + "\n")
  @line.clear()
  @has_struck_text = false
}
