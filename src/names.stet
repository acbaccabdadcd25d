// Finds the ways to read a page number out of one filename.
import ./items { Item }
import ./order { File }
import ./roman { Roman }

const max_number = 999_999_999_999_999_999  // Longer strings of digits are read as words.

const max_path_bytes = 4096  // Linux's PATH_MAX

const image_extensions: List<Text> = [
  "tif", "tiff", "jpg", "jpeg", "jp2", "j2k", "jpf", "jpx", "jxl", "png", "gif", "bmp", "webp",
  "avif", "heic", "heif", "pbm", "pgm", "ppm", "pnm", "pdf", "djvu", "psd", "raw", "dng", "cr2",
  "cr3", "nef", "arw", "orf", "raf", "rw2", "iiq", "3fr",
]

const page_labels: List<Text> = ["p", "pp", "pg", "page", "f", "fo", "fol", "folio", "leaf"]

// These name a part of a book, while the other sections may each be just one image.
const division_labels: List<Text> = [
  "ch", "chap", "chapter", "part", "pt", "sec", "section", "vol", "volume", "quire", "gathering",
]

const section_labels: List<Text> =
  division_labels + ["letter", "item", "doc", "document", "article", "issue", "tract"]

// Each of these may also end with an s.
const rescan_words: List<Text> = [
  "rescan", "rescanned", "redo", "retake", "reshoot", "reshot", "copy", "dup", "duplicate",
]

pub type PageNumber = Int where 0 <= it <= max_number

pub type Side = front | back
pub type Numerals = arabic | roman

// What the word before a number says that it counts.
pub type Label = page | section | unlabeled

// Why a file is in no run.
pub table Reason | text: Str {
  too_long       | "it's too long for one filename, so put each on its own line"
  not_image      | "it isn't named like an image"
  no_number      | "it has no page number"
  alone          | "no other file is numbered in step with it"
  no_side        | "it doesn't say which side of the leaf it is"
  stray_rescan   | "it's a rescan that matches no run"
}

// What comes before the page number, without case or punctuation, and with # for each number.
pub data Series {
  words: List<Text>,
  numerals: Numerals,
  starts_over_before_counter: Bool = false,  // This is as good as a label.
}

pub fn Series.is_labeled(self) -> Bool {
  @starts_over_before_counter or (@words.last() is some(word) and page_labels.has(word))
}

pub fn Series.names_a_section(self) -> Bool {
  @words.last() is some(word) and section_labels.has(word)
}

pub fn Series.names_a_division(self) -> Bool {
  @words.last() is some(word) and division_labels.has(word)
}

// A name, with one of its numbers taken as the page.
pub data Reading {
  file: File,
  series: Series,
  section: List<Int>,  // The numbers that # stands for in the series
  number: PageNumber,
  side: Side?,
  marks: List<Text>,  // The words that say it's a rescan, in lower case
  prefix: Text,       // The name up to the number, as it's written
  digits: Text,       // The number as it's written, in lower case
  label_size: Size,   // How much of `digits` is a label, as the p is in pxii
  tail: List<Text>,   // The words and numbers after it, in lower case
  extension: Text,
  second_digits: Text? = none,  // In a spread, the next page's number. `tail` comes after it.
  item: Item? = none,
}

// Whether its name says that it's a rescan. rescans.stet finds those that have no such word.
pub fn Reading.is_marked(self) -> Bool { not @marks.is_empty() }

pub fn Reading.is_spread(self) -> Bool { @second_digits is not none }

pub fn Reading.last_page(self) -> PageNumber {
  if @is_spread() { @number + 1 } else { @number }
}

pub fn Reading.pages(self) -> List<PageNumber> {
  if @is_spread() { [@number, @last_page()] } else { [@number] }
}

// A number, and whether it's the back of that leaf. These sort as the book does.
pub type Place = (PageNumber, Bool)

pub fn Reading.place(self) -> Place { (@number, @side == :back) }

pub fn Reading.last_place(self) -> Place { (@last_page(), @side == :back) }

// All that a name has on either side of its page number, as it's written.
pub data Surroundings { before: Text, after: Text }

pub fn Reading.surroundings(self) -> Surroundings {
  Surroundings { before: @file.name[..@start()], after: @file.name[@end()..] }
}

pub fn Reading.folder(self) -> Str { @file.name[..folder_size_of(@file.name)] }

// Where the page number starts in the name.
pub fn Reading.start(self) -> Int { @prefix.size + @label_size }

// Where it ends, or where a spread's second number does.
pub fn Reading.end(self) -> Int {
  size = match @series.numerals {
    :arabic => @digits.size
    // `digits` may end with a side.
    :roman => @digits.count("0") + roman.text(Roman(@number)).size
  }

  @start() + size + if @second_digits is some(digits) { 1 + digits.size } else { 0 }
}

// Whether a word runs straight into the number, as in map3.
pub fn Reading.follows_a_word(self) -> Bool {
  @prefix.bytes.last() is some(byte) and kind_of(byte) == :letter
}

// The number's width, if it has leading zeros.
pub fn Reading.padding(self) -> Size? {
  if @digits.size > 1 and @digits.starts_with("0") { @digits.size } else { none }
}

// 100 may be padded like 099 or like 99, but those two aren't padded alike.
pub fn Reading.may_be_padded_like(self, other: Reading) -> Bool {
  (@padding() else 1) <= other.digits.size and (other.padding() else 1) <= @digits.size
}

// The numbers before the page, and then those after it.
pub fn Reading.other_numbers(self) -> List<Int> { @section + numbers_in(@tail) }

// The label of each of the other numbers.
pub fn Reading.other_labels(self) -> List<Label> {
  labels_in(@series.words, word => word == "#")
    + labels_in(@tail, word => word.to_int() is not none)
}

// The numbers before the page that have a label, as a volume's does and a time doesn't.
pub fn Reading.labeled_section(self) -> List<Int> {
  labels = @other_labels()
  var numbers = List<Int>()
  for at, number in @section {
    if labels[at] != :unlabeled { numbers.push(number) }
  }

  numbers
}

fn labels_in(words: [Text], is_number: fn(Text) -> Bool) -> List<Label> {
  var labels = List<Label>(), latest = Label.unlabeled
  for word in words {
    if is_number(word) { labels.push(latest) }
    latest = label_named(word)
  }

  labels
}

fn label_named(word: Str) -> Label {
  if page_labels.has(word) {
    :page
  } else if section_labels.has(word) {
    :section
  } else {
    :unlabeled
  }
}

// The number of a volume or the like that follows the page, as it's written.
pub fn Reading.division(self) -> Text? {
  at = try @tail.find_where(word => division_labels.has(word))
  try @tail.get(at + 1)
}

pub fn numbers_in(tail: [Text]) -> List<Int> { tail.filter_map(word => word.to_int()) }

pub fn Reading.tail_without_side(self) -> List<Text> {
  @tail.filter(word => side_named(word) is none)
}

// Puts # for each number, since a date, a time or a counter changes from name to name.
pub fn pattern_of(tail: [Text]) -> List<Text> {
  tail.map(word => if word[0].is_digit() { "#" } else { word })
}

// A stretch of letters or of digits, in lower case.
data Token { text: Text, start: Size, end: Size, number: PageNumber? }

// Returns a reading for each number that could be the page, from left to right. Each of the
// `title_words` is an ordinary word where it first appears, though it could mark a rescan. A
// number such as 000v gets two readings, and `numerals.settle` picks one.
pub fn readings(file: File, title_words: [Text] = []) -> List<Reading> {
  if file.name.size > max_path_bytes { fail Reason.too_long }

  folder_size = folder_size_of(file.name)
  (stem, extension) = split_extension(file.name, folder_size)

  // Otherwise p12.xml or ._p12.tif could stand in for a page that was never scanned.
  is_hidden = stem[folder_size..].starts_with(".")
  if is_hidden or not (extension.is_empty() or image_extensions.has(extension)) {
    fail Reason.not_image
  }

  (tokens, marks) = split_off_marks(tokenize(stem), folder_size, title_words)
  var found = List<Reading>()
  for at, token in tokens {
    if token.start < folder_size { continue }
    for numeral in numerals_in(token) {
      first = first_token(numeral, tokens, at) else continue
      before = tokens[..first]
      found.push(Reading {
        file,
        series: Series { words: masked(before) + numeral.label, numerals: numeral.numerals },
        section: before.filter_map(each => each.number.map(value => Int(value))),
        number: numeral.number,
        side: numeral.side else side_after(token, tokens[at + 1..]),
        marks,
        prefix: stem[..tokens[first].start],
        digits: stem[tokens[first].start..token.end].lower_ascii(),
        label_size: numeral.label.sum(label => label.size),
        tail: tokens[at + 1..].map(each => each.text),
        extension,
      })
    }
  }

  if found.is_empty() { fail Reason.no_number }
  found
}

fn folder_size_of(name: Str) -> Size {
  slash = name.bytes.find_last_where(byte => byte is '/' | '\\') else return 0
  slash + 1
}

// The extension is in lower case. It's empty if there's none, as in "f.12r".
fn split_extension(name: Str, folder_size: Size) -> (Str, Text) {
  dot = name.find_last('.') else return (name, "")
  extension = name[dot + 1..].lower_ascii()
  is_word = extension.get(0) is some(first) and first.is_letter()
  if dot >= folder_size and (is_word or image_extensions.has(extension)) {
    (name[..dot], extension)
  } else {
    (name, "")
  }
}

type ByteKind = digit | letter | punctuation

table kind_of(byte: u8) -> ByteKind {
  '0'..='9'                             => :digit
  'a'..='z' or 'A'..='Z' or 0x80..=0xff => :letter
  else                                  => :punctuation
}

fn tokenize(stem: Str) -> List<Token> {
  var tokens = List<Token>(), start: Size = 0
  for stretch in stem.bytes.chunks_by(byte => kind_of(byte)) {
    end = start + stretch.size
    if kind_of(stretch[0]) != :punctuation {
      number = if stretch.parse_digits(10) is some(value) { PageNumber.of(value) } else { none }
      tokens.push(Token { text: stem[start..end].lower_ascii(), start, end, number })
    }

    start = end
  }

  tokens
}

// Takes out each mark such as "rescan", "re-scan", "copy of" or "retake2", so that the name reads
// like its original's. Returns the other tokens, and the first word of each mark.
fn split_off_marks(
  tokens: [Token],
  folder_size: Size,
  take title_words: List<Text>,
) -> (List<Token>, List<Text>) {
  var kept = List<Token>(), marks = List<Text>(), at = 0
  while at < tokens.size {
    size = rescan_mark_size(tokens[at..])
    if size == 0 {
      kept.push(tokens[at])
      at += 1
      continue
    }

    if title_words.find(tokens[at].text) is some(used) {
      title_words.remove(used)
      kept.extend(tokens[at..at + size])
      at += size
      continue
    }

    marks.push(tokens[at].text)
    at += size

    // A digit counts the attempts in "p5_rescan_2" and "rescan2/p5", but not in "rescan_5".
    next = tokens.get(at) else break
    follows_page =
      kept.any(token => token.start >= folder_size and not numerals_in(token).is_empty())
    precedes_page = tokens[at + 1..].any(token => token.number is not none)
    is_attempt = if at + 1 == tokens.size {
      follows_page
    } else {
      precedes_page and tokens[at - 1].end == next.start
    }

    if is_attempt and next.number is not none and next.text.size == 1 { at += 1 }
  }

  (kept, marks)
}

fn rescan_mark_size(tokens: [Token]) -> Size {
  words = tokens.first_items(2).map(token => token.text)
  if words == ["re", "scan"] or words == ["copy", "of"] { return 2 }
  if words.first() is some(word) and rescan_words.has(word.trim_suffix("s")) { 1 } else { 0 }
}

// No punctuation need part a Roman numeral from its label or its side, as in "pxii" and "iir".
data Numeral { numerals: Numerals, number: PageNumber, label: List<Text> = [], side: Side? = none }

// There are two ways to read "foli", and the one with the shorter label comes first.
fn numerals_in(token: Token) -> List<Numeral> {
  if token.number is some(number) { return [Numeral { numerals: :arabic, number }] }
  if roman_with_side(token.text) is some(numeral) { return [numeral] }
  page_labels.filter_map(label => {
    numeral = try roman_with_side(try token.text.strip_prefix(label))
    Numeral { ..numeral, label: [label] }
  })
}

// Where the numeral in the token at `at` begins, which is a token earlier in 00ii. Returns none for
// the letters in 12v and c3, which aren't Roman numerals.
fn first_token(numeral: Numeral, tokens: [Token], at: Size) -> Size? {
  if numeral.numerals == :arabic { return at }
  if tokens.get(at + 1)?.start == tokens[at].end { return none }
  if at == 0 or tokens[at - 1].end != tokens[at].start { return at }
  if tokens[at - 1].number == 0 and numeral.label.is_empty() { at - 1 } else { none }
}

fn roman_with_side(word: Str) -> Numeral? {
  if roman.parse(word) is some(number) { return Numeral { numerals: :roman, number } }
  stem = try (word.strip_suffix("r") else word.strip_suffix("v"))
  Numeral { numerals: :roman, number: try roman.parse(stem), side: side_named(word[stem.size..]) }
}

pub table side_named(word: Str) -> Side? {
  "r" or "recto" or "a" or "f" or "front" => :front
  "v" or "verso" or "b" or "back"         => :back
  else                                    => none
}

fn side_after(page: Token, tail: [Token]) -> Side? {
  for at, token in tail {
    // The v in 12_v2 is a version, but the one in 12v2 is a side.
    has_own_number =
      token.start != page.end and tail.get(at + 1) is some(next) and next.start == token.end
    is_numeral = token.text == "v" and at > 0 and division_labels.has(tail[at - 1].text)
    if side_named(token.text) is some(side) and not (has_own_number or is_numeral) { return side }
  }

  none
}

fn masked(tokens: [Token]) -> List<Text> {
  tokens.map(token => if token.number is none { token.text } else { "#" })
}
