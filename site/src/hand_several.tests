import ../../share/lettering { SampleNumber }
import ./sketch

fn sample_of(number: SampleNumber, name: Str) -> Sample {
  Sample { number, name, style: sketch.middling }
}

fn numbers_found(offered: [Sample], search: Str) -> List<Int> {
  matching(offered, search).map(it => it.number)
}

table Padding | text: Str {
  bare        | ""
  space       | " "
  no_break    | "\u{a0}"
  full_width  | "\u{3000}"
}

table Digits   | zero: Int {
  ascii        | 0x30
  full_width   | 0xff10
  arabic_indic | 0x660
}

table Prefix | text: Str {
  bare       | ""
  usual      | "No. "
  tight      | "no."
  full_width | "Ｎｏ．"
}

// With so few numbers, many are part of another.
type Number = Int where 1 <= it <= 25

test "a number finds just its own sample, however it's typed" (
  in_book: Set<Number>,
  number: Number,
  digits: Digits,
  prefix: Prefix,
  padding: (Padding, Padding),
) {
  offered = in_book.into_list().map(it => sample_of(it, "Hand of 19{it + 1}"))
  written = "{number}".bytes.map(byte => "{Char(digits.zero + Int(byte - '0'))}").join("")
  expect numbers_found(offered, "{padding.0.text}{prefix.text}{written}{padding.1.text}")
    == if in_book.has(number) { [number] } else { [] }
}

// Each can be typed in a second way. Most are part of another, or differ from one by an accent.
table Name | saved: Str      | retyped: Str {
  rose     | "Rose"          | "rOSE"
  rose_pad | " rose "        | "ROSE"
  accented | "Rosé"          | "ROSE\u{301}"
  longer   | "Primrose hand" | "primrose HAND"
  hand     | "Hand"          | "hand"
  hangul   | "한"            | "\u{1112}\u{1161}\u{11ab}"
  year     | "1920"          | "1920"
  two      | "2"             | "2"
}

fn Name.is_like(self, other: Name) -> Bool {
  self == other or (self is :rose | :rose_pad and other is :rose | :rose_pad)
}

test "a whole name lists the lowest sample that has it first, however it's typed" (
  book: Map<Number, Name>,
  padding: (Padding, Padding),
) {
  offered = book.map((number, name) => sample_of(number, name.saved))
  for _, name in book {
    lowest = book.keys().filter(it => book[it].is_like(name)).min()
    for typed in [name.saved, name.retyped] {
      expect numbers_found(offered, "{padding.0.text}{typed}{padding.1.text}").first() == lowest
    }
  }
}

test "before anything is typed, every sample is listed by number, named or not" (padding: Padding) {
  offered = [sample_of(3, ""), sample_of(1, "Rose"), sample_of(2, " ")]
  expect numbers_found(offered, padding.text) == [1, 2, 3]
}
