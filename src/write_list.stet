// Lists of writes, as people write them in files, and the ones that come with the program.
import random
import ./card { Write }
import ./chip { Page, Value, page_count }

// The writes are frozen because the screen's state is copied at every key, and a list can be long.
pub type WriteList {
  pub readonly name: Text,
  pub readonly writes: Frozen<List<Write>>,
  // Kept so that drawing a screen doesn't go through the list.
  pub readonly deletes: Size,
}
  claim @deletes == @writes.value.count(write => write.value is none)

pub fn WriteList.new(name: Str, take writes: List<Write>) -> WriteList {
  WriteList { name, deletes: writes.count(write => write.is_delete()), writes: Frozen.of(writes) }
}

pub fn WriteList.has_deletes(self) -> Bool { @deletes > 0 }

// How many of the writes aren't deletes.
pub fn WriteList.value_count(self) -> Size { @writes.value.size - @deletes }

pub data BadWrite { line_number: Int, word: Text }

const line_ends = ascii_set("\r\n")
const letters = "ABCDEFGHIJKLMNOPQRST"

// Pages are named by letters, so that nobody takes one for a place on the chip.
pub fn letter(page: Page) -> Char { Char(letters[page]) }

// A write as a list has it, such as `A=42` or `A=-`.
pub fn spelling(write: Write) -> Text { "{letter(write.page)}={value_text(write.value)}" }

pub fn value_text(value: Value?) -> Text {
  if value is some(number) { "{number}" } else { "-" }
}

// Reads writes such as `A=42` and deletes such as `A=-`, with white space between them. A # starts
// a comment.
pub fn parse(text: Str) -> List<Write> {
  var writes = List<Write>()
  plain = text.trim_prefix("\u{feff}").replace("\r\n", "\n")
  for index, line in plain.split_in(line_ends) {
    (content, _) = line.cut('#')
    for word in content.words() {
      writes.push(parse_write(word) else fail BadWrite { line_number: index + 1, word })
    }
  }

  writes
}

fn parse_write(word: Str) -> Write? {
  (name, some(digits)) = word.cut('=') else return none
  if name.size != 1 { return none }
  page = try Page.of(try letters.find(name[0].upper_ascii()))
  if digits == "-" { return Write { page, value: none } }
  Write { page, value: try Value.of(try digits.parse_digits(10)) }
}

const tour = """
  A=10 B=20 A=11 C=30  # The second A leaves the first one stale.
  D=40 E=50 F=60 G=70 H=80 I=90 J=15 K=25 L=35 M=45 N=55 O=65 P=75 Q=85 R=95 S=5
  T=7 B=21 E=51 F=61 I=91 J=16 M=46 Q=86  # Now only the spare is left.
  A=12 A=13 B=22 A=14 C=31 B=23 A=15 D=41 A=16 B=24 A=17 C=32
  """

const sample_size = 1000
const hot_pages = 8

table Pattern  | name_shown: Str {
  hot_and_cold | "Hot and cold"
  uniform      | "Random"
  in_order     | "In order"
}

pub fn built_in() -> List<WriteList> {
  writes = parse(tour) catch _ { panic("the tour is a valid list") }
  [WriteList("Tour", writes)] + Pattern.all.map(pattern => sample(pattern)) + [half_deleted()]
}

// Fills the card once, and then rewrites it in a pattern. The seed is fixed, so that a class sees
// the same list on every screen.
fn sample(pattern: Pattern) -> WriteList {
  var rng = random.new(1)
  var writes = List<Write>()
  for index in 0..sample_size {
    page = match pattern {
      _ if index < page_count => index
      :hot_and_cold => if rng.below(50) > 0 { rng.below(hot_pages) } else { rng.below(page_count) }
      :uniform => rng.below(page_count)
      :in_order => index % page_count
    }

    writes.push(Write { page, value: rng.below(100) })
  }

  WriteList(pattern.name_shown, writes)
}

// Fills the card, deletes the second half, and rewrites the first at random.
fn half_deleted() -> WriteList {
  half = page_count / 2
  var rng = random.new(1)
  var writes = List<Write>()
  for page in 0..page_count { writes.push(Write { page, value: rng.below(100) }) }
  for page in half..page_count { writes.push(Write { page, value: none }) }
  for _ in page_count..sample_size {
    writes.push(Write { page: rng.below(half), value: rng.below(100) })
  }

  WriteList("Half deleted", writes)
}
