test "blocks become lines, and markup that isn't shown goes" {
  expect convert(
    "<style>p \{}</style><div>Add a <b>v</b>an\n &amp;&nbsp;car<br><br>Ann</div><!-- x -->"
  ) == "Add a van & car\n\nAnn\n"
  expect convert("<p>One</p><p>Two</p><pre>a\n&gt; b</pre>") == "One\n\nTwo\n\na\n> b\n"
}

test "lists and tables keep their items apart" {
  expect convert("<ul><li>A<li> <div>B</div></ul><table><tr><td>Reg</td><td>X</td></table>")
    == "- A\n- B\nReg X\n\n"
}

test "every line of a blockquote is marked as quoted" {
  expect convert("Yes<blockquote>A<br>B<blockquote>C</blockquote>D</blockquote>No")
    == "Yes\n> A\n> B\n>> C\n> D\nNo\n"
  expect convert("</blockquote>Yes<blockquote>A") == "Yes\n> A\n"
}

const page_pieces: List<Text> = [
  "Add", " a van ", ".", "<b>it</b>", "<br>", "<p>Ann</p>", "<div>Lee</div>",
  "<ul><li>Jo</li></ul>", "<blockquote>Al</blockquote>",
  "<table><tr><td>Reg</td><td>X</td></tr></table>",
]

fn page_of(picks: [u8]) -> Text {
  picks.map(pick => page_pieces[Int(pick) % page_pieces.size]).join("")
}

test "nothing in a struck element is read, and all that's around it is" (
  before: List<u8>,
  struck: List<u8>,
  after: List<u8>,
) {
  (outer, inner) = (each("s", "strike", "DEL"), each("s", "del"))
  gone = "<{outer} class=x><{inner}>old</{inner}>{page_of(struck)} old</{outer}>"
  expect convert("{page_of(before)} {gone} {page_of(after)}").words().list()
    == convert("{page_of(before)} {page_of(after)}").words().list()
}

test "a line or an item that's all struck out leaves no gap and no dash" {
  expect convert("A<br><s>B</s><br>C<br><br>D") == "A\nC\n\nD\n"
  expect convert("<ul><li>A<li><s>B</s></ul>Thanks") == "- A\nThanks\n"
  expect convert("<div>A</div><div><s>B</s></div><div><br></div>C") == "A\n\nC\n"
  expect convert("</s>A<s/> <span>B</span> <strong>C</strong><s>D") == "A B C\n"
}

const cell_texts = ["Ford", "", "&nbsp;", "<b>AB12</b> CDE", "A<br>B", "<s>old</s>", "<div>C</div>"]

data Cell { pick: u8, has_paragraph: Bool }

test "a table is read the same with a paragraph in any of its cells" (rows: List<List<Cell>>) {
  set_time_limit(120s)
  (open, close) = each(("<td>", "</td>"), ("<TH class=a>\n ", "\n</TH>"), ("<td>", ""))
  paragraph_end = each("</p>", "<o:p></o:p></p> ", "")
  var with_paragraphs = "", without = ""
  for row in rows {
    with_paragraphs.add("<tr>")
    without.add("<tr>")
    for cell in row {
      text = cell_texts[Int(cell.pick) % cell_texts.size]
      content = if cell.has_paragraph { "<p class=b>{text}{paragraph_end}" } else { "{text}" }
      with_paragraphs.add(open + content + close)
      without.add(open + text + close)
    }
  }

  page = each("<p>Add:</p><table>_</table><p>Ann</p>", "<table><tr><td>Hi<table>_</table></table>")
  expect convert(page.replace("_", with_paragraphs)) == convert(page.replace("_", without))
}

test "a whole letter in one cell keeps its paragraphs" {
  letter = each("<p>Hi</p><p>Add Jo</p>", "Hi<p>Add Jo</p>", "<p>Hi</p>Add Jo", "<p>Hi<p>Add Jo")
  expect convert("<table><tr><td>{letter}</td></tr></table>").trim_end()
    == convert(letter).trim_end()
}
