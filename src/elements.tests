test "elements come in order, each with its parent, attributes and text" {
  found = read_elements(
    `<?xml version="1.0"?><!-- <no/> --><c:a x="1 > 0" y = '2'><b/><d >t<![CDATA[<&amp;]]></d></c:a>`
  )
  expect found.map(element => (element.name, element.parent, element.text))
    == [("a", none, ""), ("b", 0, ""), ("d", 0, "t<&amp;")]
  expect found[0].attributes == Map.of_pairs([("x", "1 > 0"), ("y", "2")])
}

expect unescape("&lt;a&gt; &amp;amp; &quot;&apos; &#233;&#xE9;") == `<a> &amp; "' éé`
expect unescape("R&D; &#xD800; &") == "R&D; &#xD800; &"

test "a document that's cut short or badly nested is refused" {
  document = each("<a>", "<a><b></a>", "</a>", "<a", `<a x="1>`, "<a x=1/>", "<!-- a", "<>")
  expect read_elements(document) fails scan.ParseError { .. }
}

test "no text makes the reader panic" (document: Text) {
  _ = read_elements(document) catch _ { [] }
}
