// Lists of writes and deletes, as people put them in files, and those that come with the program.
import random
import ./card { Request }
import ./chip { Page, Value, page_count }

// The requests are frozen since the screen's state is copied at every key, and a list can be long.
pub type RequestList {
  pub readonly name: Text,
  pub readonly requests: Frozen<List<Request>>,
  // Kept so that drawing a screen doesn't go through the list.
  pub readonly delete_count: Size,
}
  claim @delete_count == @requests.value.count(request => request.value is none)

pub fn RequestList.new(name: Str, take requests: List<Request>) -> RequestList {
  RequestList {
    name,
    delete_count: requests.count(request => request.is_delete()),
    requests: Frozen.of(requests),
  }
}

pub fn RequestList.has_deletes(self) -> Bool { @delete_count > 0 }

pub fn RequestList.write_count(self) -> Size { @requests.value.size - @delete_count }

pub data BadRequest { line_number: Int, word: Text }

const line_ends = ascii_set("\r\n")
const letters = "ABCDEFGHIJKLMNOPQRST"

// Pages are named by letters, so that nobody takes one for a place on the chip.
pub fn letter(page: Page) -> Char { Char(letters[page]) }

// A request as a list has it, such as `A=42` or `A=-`.
pub fn spelling(request: Request) -> Text { "{letter(request.page)}={value_text(request.value)}" }

pub fn value_text(value: Value?) -> Text {
  if value is some(number) { "{number}" } else { "-" }
}

// Reads writes such as `A=42` and deletes such as `A=-`, with white space between them. A # starts
// a comment.
pub fn parse(text: Str) -> List<Request> {
  var requests = List<Request>()
  plain = text.trim_prefix("\u{feff}").replace("\r\n", "\n")
  for index, line in plain.split_in(line_ends) {
    (content, _) = line.cut('#')
    for word in content.words() {
      requests.push(parse_request(word) else fail BadRequest { line_number: index + 1, word })
    }
  }

  requests
}

fn parse_request(word: Str) -> Request? {
  (name, some(digits)) = word.cut('=') else return none
  if name.size != 1 { return none }
  page = try Page.of(try letters.find(name[0].upper_ascii()))
  if digits == "-" { return Request { page, value: none } }
  Request { page, value: try Value.of(try digits.parse_digits(10)) }
}

const tour = """
  A=10 B=20 A=11 C=30  # The second A leaves the first one stale.
  D=40 E=50 F=60 G=70 H=80 I=90 J=15 K=25 L=35 M=45 N=55 O=65 P=75 Q=85 R=95 S=5
  T=7 B=21 E=51 F=61 I=91 J=16 M=46 Q=86  # Now only the spare is left.
  A=12 A=13 B=22 A=14 C=31 B=23 A=15 D=41 A=16 B=24 A=17 C=32
  """

const sample_size = 1000
const hot_pages = 8

table Pattern  | name_shown: Str {
  hot_and_cold | "Hot and cold"
  uniform      | "Random"
  in_order     | "In order"
}

pub fn built_in() -> List<RequestList> {
  requests = parse(tour) catch _ { panic("the tour is a valid list") }
  [RequestList("Tour", requests)] + Pattern.all.map(pattern => sample(pattern)) + [half_deleted()]
}

// Fills the card once, and then rewrites it in a pattern. The seed is fixed, so that a class sees
// the same list on every screen.
fn sample(pattern: Pattern) -> RequestList {
  var rng = random.new(1)
  var requests = List<Request>()
  for index in 0..sample_size {
    page = match pattern {
      _ if index < page_count => index
      :hot_and_cold => if rng.below(50) > 0 { rng.below(hot_pages) } else { rng.below(page_count) }
      :uniform => rng.below(page_count)
      :in_order => index % page_count
    }

    requests.push(Request { page, value: rng.below(100) })
  }

  RequestList(pattern.name_shown, requests)
}

// Fills the card, deletes the second half, and rewrites the first at random.
fn half_deleted() -> RequestList {
  half = page_count / 2
  var rng = random.new(1)
  var requests = List<Request>()
  for page in 0..page_count { requests.push(Request { page, value: rng.below(100) }) }
  for page in half..page_count { requests.push(Request { page, value: none }) }
  for _ in page_count..sample_size {
    requests.push(Request { page: rng.below(half), value: rng.below(100) })
  }

  RequestList("Half deleted", requests)
}
