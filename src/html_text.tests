test "blocks become lines, and markup that isn't shown goes" {
  expect convert(
    "<style>p \{}</style><div>Add a <b>v</b>an\n &amp;&nbsp;car<br><br>Ann</div><!-- x -->"
  ) == "Add a van & car\n\nAnn\n"
  expect convert("<p>One</p><p>Two</p><pre>a\n&gt; b</pre>") == "One\n\nTwo\n\na\n> b\n"
}

test "lists and tables keep their items apart" {
  expect convert("<ul><li>A<li> <div>B</div></ul><table><tr><td>Reg</td><td>X</td></table>")
    == "- A\n- B\nReg X\n\n"
}

test "every line of a blockquote is marked as quoted" {
  expect convert("Yes<blockquote>A<br>B<blockquote>C</blockquote>D</blockquote>No")
    == "Yes\n> A\n> B\n>> C\n> D\nNo\n"
  expect convert("</blockquote>Yes<blockquote>A") == "Yes\n> A\n"
}
