import ./test_lists { built_in_list }

table LineEnd | text: Str {
  lf          | "\n"
  cr_lf       | "\r\n"
  cr          | "\r"
}

data Line { requests: List<Request>, comment: Text?, end: LineEnd }

// Each line starts with a space, so that an empty one can't join a CR to an LF.
fn Line.text(self) -> Text {
  words = @requests.map(request => spelling(request)).join(" ")
  remark = @comment.map(text => "#" + text.replace("\r", "").replace("\n", "")) else ""
  " {words}{remark}{@end.text}"
}

test "a list may have comments, blank lines, small letters and Windows line ends" {
  expect parse("\u{feff}# first\r\nA=0\tt=99 # B=1\r\n\r\n  c=07") == [
    Request { page: 0, value: 0 },
    Request { page: 19, value: 99 },
    Request { page: 2, value: 7 },
  ]
  expect parse("# nothing\n").is_empty()
}

test "a dash deletes" {
  expect parse("a=- T=-#") == [Request { page: 0, value: none }, Request { page: 19, value: none }]
}

test "a comment ends at a lone carriage return" {
  expect parse("# first\rA=1 # second\rB=2\r")
    == [Request { page: 0, value: 1 }, Request { page: 1, value: 2 }]
}

test "a bad write is reported with its line" {
  word = each(
    "U=1",
    "A=100",
    "A=-1",
    "A=--",
    "U=-",
    "A=+1",
    "A=",
    "=1",
    "A",
    "AB=1",
    "A=1=2",
    "é=1",
    "A=1,B=2",
  )
  expect parse("A=1\n\nB=2 {word}") fails BadRequest { line_number: 3, word }
}

expect parse("A=99999999999999999999999") fails BadRequest { line_number: 1, .. }

test "what's written out reads back the same" (requests: List<Request>) {
  expect parse(requests.map(request => spelling(request)).join(" ")) == requests
}

test "no mix of comments and line ends loses a write, or miscounts the lines" (lines: List<Line>) {
  text = lines.map(line => line.text()).join("")
  expect parse(text) == lines.flat_map(line => line.requests)
  expect parse(text + "Z=1") fails BadRequest { line_number: lines.size + 1, word: "Z=1" }
}

test "any text is read or refused, without a panic" (text: Text) {
  _ = parse(text) catch _ {}
}

test "every built-in list fills the card" {
  lists = built_in()
  expect lists.map(list => list.name)
    == ["Tour", "Hot and cold", "Random", "In order", "Half deleted"]
  for list in lists {
    expect Set.of(list.requests.value.map(request => request.page)).size == page_count
  }
}

test "Half deleted writes A to T, deletes K to T, and then writes only A to J" {
  requests = built_in_list("Half deleted").requests.value
  expect requests.size == 1010 and requests == built_in_list("Half deleted").requests.value
  for index, request in requests[..20] { expect request.page == index and not request.is_delete() }
  expect requests[20..30] == parse("K=- L=- M=- N=- O=- P=- Q=- R=- S=- T=-")
  expect requests[30..].all(request => request.page < 10 and not request.is_delete())
  expect Set.of(requests[30..].map(request => request.page)).size == 10
}
