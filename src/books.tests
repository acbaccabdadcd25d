// These tests make up a book, lose and rescan some of its pages, run the real main on its names,
// and compare the report with what was really done.
import server/scenarios { run_command, write_file }
import ./batches { lines_under }
import ./main { with_tool }

// What follows the stem in each of a page's files. An original has nothing there.
table Fate                      | endings: [Str] {
  kept                          | [""]
  lost                          | []
  rescanned                     | ["", "_rescan"]
  rescanned_without_a_word      | ["", "_(2)"]
  only_rescanned                | ["_rescan"]
  only_rescanned_without_a_word | ["_(2)"]
}

type Fates = List<Fate> where it.size <= 16
type Edge = List<Fate> where it.size <= 3

// A long section goes on to just short of page 100 or leaf 100, where numbers outgrow their
// padding.
table Length | pages: Size {
  to_page_92 | 92
  to_leaf_96 | 192
}

// A few pages are always kept, so that there's a numbering to find.
data Section { opening: Edge, early: Fates, late: (Length, Fates)?, closing: Edge }

fn Section.fates(self) -> List<Fate> {
  var fates = @opening + List.filled(4, Fate.kept) + @early
  if @late is some((length, late)) {
    fates.grow_to(length.pages, :kept)
    fates.extend(late)
  }

  fates + [Fate.kept, :kept] + @closing
}

// How a bureau names a book's two sections, each of which is numbered from 1.
type Scheme =
  | named
  | folders
  | bare_numbers
  | padding_changes
  | padding_outgrown
  | roman_front
  | leaves
  | unmarked_fronts
  | dated
  | padded_front  // In these two, the sections differ by padding alone.
  | padded_body
  | counter_first  // In these three, they differ only by a counter that goes up with each shot.
  | counter_last
  | counted_leaves

const distinct_schemes = Scheme.all.filter(scheme => Int(scheme) < Int(Scheme.padded_front))

type DistinctScheme = Scheme where distinct_schemes.has(it)
type CounterScheme = Scheme where it is :counter_first | :counter_last | :counted_leaves

// What every name in a book begins with. Most of these have a word that could mark a rescan.
table Title  | text: Str {
  untitled   | ""
  folder     | "copy_book/"
  twice      | "copy_book/copy_book_"
  numbered   | "ms9 copy2/"
  copied     | "Copy of "
  done_again | "rescan/"
}

// Which images are spreads. The list repeats for as long as it's needed.
type Spreads = List<Bool> where 1 <= it.size <= 12

// One section's naming. Its pages are counted from 0, and a leaf has two.
data Naming { title: Title, scheme: Scheme, is_front: Bool, spreads: Spreads = [false] }

fn Naming.has_leaves(self) -> Bool { @scheme is :leaves | :unmarked_fronts | :counted_leaves }

fn Naming.numeral(self, number: Int) -> Text {
  if @scheme != :roman_front or not @is_front { return "{number}" }
  tens = ["", "x", "xx", "xxx", "xl", "l", "lx", "lxx", "lxxx", "xc"]
  units = ["", "i", "ii", "iii", "iv", "v", "vi", "vii", "viii", "ix"]
  "c".repeat(number / 100) + tens[number / 10 % 10] + units[number % 10]
}

// The pages of the section's image that has this index, and begins with the page `at`.
fn Naming.image(self, index: Int, at: Int) -> List<Int> {
  if @spreads[index % @spreads.size] { [at, at + 1] } else { [at] }
}

fn Naming.numbers(self, image: [Int], width: Size = 1) -> Text {
  image.map(at => @numeral(at + 1).pad_start(width, '0')).join("-")
}

fn Naming.stem(self, image: [Int], shot: Int) -> Text {
  at = image[0]
  (page, leaf, is_back) = (at + 1, at / 2 + 1, at % 2 == 1)
  (part, name) = if @is_front { (1, "prelim") } else { (2, "text") }
  match @scheme {
    :named => "{name}_{@numbers(image, 3)}"
    :folders => "ms7/vol{part}/p{@numbers(image)}"
    :bare_numbers => "{part}_{@numbers(image, 4)}"
    :padding_changes => "{name}{@numbers(image, if page < 8 { 1 } else { 3 })}"
    :padding_outgrown => "{name}{@numbers(image, 2)}"
    :roman_front => "book_{@numbers(image)}"
    :leaves => "{name}_f{leaf.zero_pad(2)}{if is_back { "v" } else { "r" }}"
    :unmarked_fronts => "{name}_{leaf}{if is_back { "_verso" } else { "" }}"
    :dated => "{name}_{@numbers(image)}_2027-0{page / 168 + 1}-{(page / 6 % 28 + 1).zero_pad(2)}"
    :padded_front => @numbers(image, if @is_front { 3 } else { 1 })
    :padded_body => @numbers(image, if @is_front { 1 } else { 3 })
    :counter_first => "scan{shot.zero_pad(4)}_p{@numbers(image)}"
    :counter_last => "p{@numbers(image)}_{shot.zero_pad(4)}"
    :counted_leaves => "scan{shot}_f{leaf}{if is_back { "v" } else { "r" }}"
  }
}

fn Naming.pattern(self) -> Text {
  (part, name) = if @is_front { (1, "prelim") } else { (2, "text") }
  match @scheme {
    :named | :unmarked_fronts | :dated => "{@title.text}{name}_#"
    :folders => "*/vol{part}/p#"
    :bare_numbers => "*{part}_#"
    :padding_changes | :padding_outgrown => "{@title.text}{name}#"
    :roman_front => "*#"
    :leaves => "*{name}*#r"
    else => panic("no pattern tells these sections apart")
  }
}

// The number of the page, or of its leaf.
fn Naming.number(self, at: Int) -> Int {
  if @has_leaves() { at / 2 + 1 } else { at + 1 }
}

// What the operator would call the pages from `first` to `last`.
fn Naming.pages(self, first: Int, last: Int) -> Text {
  if not @has_leaves() {
    (low, high) = (@numeral(first + 1), @numeral(last + 1))
    return if first == last { "page {low}" } else { "pages {low} to {high}" }
  }

  if first == last { return side(first) }
  if first % 2 == 1 or last % 2 == 0 { return "{side(first)} to {side(last)}" }
  if last == first + 1 {
    "leaf {first / 2 + 1}"
  } else {
    "leaves {first / 2 + 1} to {last / 2 + 1}"
  }
}

fn side(at: Int) -> Text { "leaf {at / 2 + 1} {["front", "back"][at % 2]}" }

// A page that has a file. Its original comes first, if it has one.
data Page { at: Int, files: List<Text>, has_original: Bool }

// The names of a batch, and the lines that its report should have.
data Book {
  files: List<Text> = [],
  description: Text = "",
  missing: List<Text> = [],
  doubtful: List<Text> = [],
  ends: List<Text> = [],
  runs: List<Text> = [],
  repeats: List<Text> = [],
}

fn Book.scan(edit self, naming: Naming, fates: [Fate], contents: Contents? = none) {
  var pages = List<Page>(), next = 0
  for index, fate in fates {
    image = naming.image(index, next)
    next += image.size
    var files = List<Text>()
    for ending in fate.endings {
      files.push(
        "{naming.title.text}{naming.stem(image, shot: @files.size + files.size + 1)}{ending}.tif"
      )
    }

    @files.extend(files)
    if fate != :lost {
      pages.extend(image.map(at => Page { at, files, has_original: fate.endings.has("") }))
    }
  }

  if contents is some(held) {
    @describe(naming, held)
    @note_differences(naming, pages, held)
  } else {
    @note_losses(naming, pages)
    @note_ends(naming, pages)
  }

  @note_lone_rescans(naming, pages)
  @note_run(naming, pages, if contents is none { "" } else { ", checked against the book" })
}

fn Book.note_losses(edit self, naming: Naming, pages: [Page]) {
  for at in 1..pages.size {
    (before, after) = (pages[at - 1], pages[at])
    if after.at == before.at + 1 { continue }
    lost = naming.pages(before.at + 1, after.at - 1)
    @missing.push("{lost}, between {before.files[0]} and {after.files[0]}")
  }
}

fn Book.note_lone_rescans(edit self, naming: Naming, pages: [Page]) {
  var lone = List<Page>()
  for at, page in pages {
    if page.has_original { continue }
    lone.push(page)
    if pages.get(at + 1) is some(next) and next.at == page.at + 1 and not next.has_original {
      continue
    }

    first = lone[0].files[0]
    files = if first == page.files[0] { first } else { "{first} to {page.files[0]}" }
    @doubtful.push(
      "{naming.pages(lone[0].at, page.at)}: only what may be a rescan or an insert, {files}"
    )
    lone.clear()
  }
}

fn Book.note_ends(edit self, naming: Naming, pages: [Page]) {
  (first, last) = (pages[0], pages[pages.size - 1])
  if first.at > 0 {
    @doubtful.push("{naming.pages(0, first.at - 1)} may be missing before {first.files[0]}")
  }

  if naming.has_leaves() and last.at % 2 == 0 {
    @doubtful.push("{side(last.at + 1)} may be missing after {last.files[0]}")
  }

  @ends.push("{last.files[0]} ({naming.pages(last.at, last.at)})")
}

fn Book.note_run(edit self, naming: Naming, pages: [Page], ending: Str) {
  (first, last) = (pages[0], pages[pages.size - 1])
  @runs.push(
    "{naming.pages(first.at, last.at)} in {Set.of(pages.flat_map(page => page.files)).size} files, "
      + "from {first.files[0]} to {last.files[0]}{ending}"
  )
  for page in pages {
    if page.files.size > 1 {
      @repeats.push("{naming.pages(page.at, page.at)}: {page.files.join(", ")}")
    }
  }
}

// The pages or leaves that a description gives a section. Each pair is a first and a last.
data Contents { range: (Int, Int), lacks: List<(Int, Int)> }

fn Contents.has(self, number: Int) -> Bool {
  @range.0 <= number <= @range.1 and @lacks.all(((first, last)) => number < first or last < number)
}

fn Book.describe(edit self, naming: Naming, contents: Contents) {
  ranges = ([contents.range] + contents.lacks).map(((first, last)) => {
    if first == last {
      naming.numeral(first)
    } else {
      "{naming.numeral(first)}-{naming.numeral(last)}"
    }
  })

  lacks = if contents.lacks.is_empty() { "" } else { " lacks {ranges[1..].join(", ")}" }
  @description.add("{naming.pattern()}: {ranges[0]}{lacks}\n")
}

// Goes through the section page by page.
fn Book.note_differences(edit self, naming: Naming, pages: [Page], contents: Contents) {
  all = batches.pages(0, max(contents.range.1 * 2, pages[pages.size - 1].at))
  scanned = Map.of(pages, page => (page.at, page.files[0]))
  for alike in all.chunks_by(at => (contents.has(naming.number(at)), scanned.has(at))) {
    (first, last) = (alike[0], alike[alike.size - 1])
    if contents.has(naming.number(first)) == scanned.has(first) { continue }

    if scanned.has(first) {
      files = if scanned[first] == scanned[last] {
        scanned[first]
      } else {
        "{scanned[first]} to {scanned[last]}"
      }

      @doubtful.push("{naming.pages(first, last)}: not in the book, {files}")
    } else {
      @missing.push("{naming.pages(first, last)}, {nearest_files(pages, first)}")
    }
  }
}

fn nearest_files(pages: [Page], at: Int) -> Text {
  before = pages.last_where(page => page.at < at) else return "before {pages[0].files[0]}"
  after = pages.first_where(page => page.at > at) else return "after {before.files[0]}"
  "between {before.files[0]} and {after.files[0]}"
}

fn Book.expect_report(self) {
  with_tool(() => {
    write_file("book", @description)
    output = run_command(
      if @description.is_empty() { "" } else { "--book book" },
      input: @files.join("\n"),
    )
    text = output.stdout
    expect lines_under("Unplaced:", text) == []
    expect lines_under("Missing:", text) == @missing.sorted()
    expect lines_under("Doubtful:", text) == @doubtful.sorted()
    expect lines_under("Check in the book what comes after:", text) == @ends.sorted()
    expect lines_under("Runs:", text) == @runs.sorted()
    expect lines_under("Scanned more than once, and counted once:", text) == @repeats.sorted()
    expect text.lines()[0]
      == "{@files.size} files: {@files.size} in 2 runs, 0 unplaced. "
        + "{@missing.size.with_noun("gap", "gaps")} found."
    expect output.exit_code == if @missing.is_empty() and @doubtful.is_empty() { 0 } else { 1 }
  })
}

fn book_of(
  title: Title,
  scheme: Scheme,
  front: [Fate],
  body: [Fate],
  spreads: Spreads = [false],
) -> Book {
  var book = Book {}
  book.scan(Naming { title, scheme, is_front: true, spreads }, front)
  book.scan(Naming { title, scheme, is_front: false, spreads }, body)
  book
}

test "the report says exactly what was lost" (
  title: Title,
  scheme: DistinctScheme,
  front: Section,
  body: Section,
) with scenarios {
  book_of(title, scheme, front.fates(), body.fates()).expect_report()
}

// Generated books seldom have just one thing wrong, and only then does it decide the exit code.
test "one page's fate decides the exit code" with scenarios {
  var body = List.filled(8, Fate.kept)
  body[each(0, 4, 7)] = each(Fate.all)
  book_of(
    each(:untitled, :folder),
    each(distinct_schemes + [Scheme.padded_front, :padded_body]),
    List.filled(4, Fate.kept),
    body,
  ).expect_report()
}

// By NOTES.md, such a section has to keep over half its pages, and share half with the other. So
// the front gets 40 more. It stops short of 100, where the two would have the very same names.
test "sections that differ by padding alone don't fill each other's gaps" (
  title: Title,
  is_front_padded: Bool,
  front: Section,
  body: Section,
  late: Fates,
) with scenarios {
  book_of(
    title,
    if is_front_padded { :padded_front } else { :padded_body },
    Section { ..front, late: none }.fates() + List.filled(40, Fate.kept) + front.closing,
    Section { ..body, late: (:to_page_92, late) }.fates(),
  ).expect_report()
}

test "after 001 to 012, a page that's lost from 1 to 199 is found" with scenarios {
  var body = List.filled(199, Fate.kept)
  body[each(1, 5, 12, 100) - 1] = each(:lost, :only_rescanned)
  book_of(:untitled, :padded_front, List.filled(12, Fate.kept), body).expect_report()
}

// A shot between two sections could belong to either, so here each begins and ends with an
// original. Where only a counter follows the page, NOTES.md's rule about half the pages applies as
// above.
test "a scanner's unbroken counter hides nothing" (
  title: Title,
  scheme: CounterScheme,
  front: Section,
  body: Section,
) with scenarios {
  ending = List.filled(if scheme == :counter_last { 40 } else { 1 }, Fate.kept)
  (front_fates, body_fates) =
    ([Fate.kept] + front.fates() + ending, [Fate.kept] + body.fates() + ending)
  book_of(title, scheme, front_fates, body_fates).expect_report()
}

test "under a counter, rescanning every page doesn't hide a lost one" with scenarios {
  fates = List.filled(9, each(Fate.rescanned, :rescanned_without_a_word))
  scheme = each(Scheme.counter_first, :counter_last, :counted_leaves)
  book_of(:untitled, scheme, fates, fates + [Fate.lost] + fates.first_items(2)).expect_report()
}

type Offset = Int where 0 <= it <= 8
type Lacks = List<(u8, Offset)> where it.size <= 4

// A description whose ends are near those of the scans, on either side.
data Guess { start: Offset, end: Offset, lacks: Lacks }

fn Guess.contents(self, last_scanned: Int) -> Contents {
  first = @start + 1
  last = max(first, last_scanned + @end - 4)
  lacks = @lacks.map(((place, size)) => {
    from = first + Int(place) % (last - first + 1)
    (from, min(from + size, last))
  })

  Contents { range: (first, last), lacks }
}

test "the report says exactly how the scans differ from the description" (
  title: Title,
  scheme: DistinctScheme,
  front: (Section, Guess),
  body: (Section, Guess),
) with scenarios {
  var book = Book {}
  for (is_front, (section, guess)) in [(true, front), (false, body)] {
    (naming, fates) = (Naming { title, scheme, is_front }, section.fates())
    book.scan(naming, fates, guess.contents(naming.number(fates.size - 1)))
  }

  book.expect_report()
}

// The body starts at 3 and lacks 6. The pages that are tried are its ends, and those around them.
test "with a description, one page's fate decides the exit code" with scenarios {
  scheme = each(Scheme.named, :roman_front, :leaves, :unmarked_fronts)
  (front, body) = (
    Naming { title: :untitled, scheme, is_front: true },
    Naming { title: :untitled, scheme, is_front: false },
  )
  contents = Contents { range: (3, 10), lacks: [(6, 6)] }
  var fates =
    List.filled_by(24, at => if contents.has(body.number(at)) { Fate.kept } else { :lost })
  sides = if body.has_leaves() { 2 } else { 1 }
  fates[each(2 * sides - 1, 2 * sides, 5 * sides, 10 * sides - 1, 10 * sides)] = each(Fate.all)

  var book = Book {}
  book.scan(front, List.filled(4, Fate.kept), Contents { range: (1, front.number(3)), lacks: [] })
  book.scan(body, fates, contents)
  book.expect_report()
}

// Names with sides have no spreads.
type PagedScheme = DistinctScheme where it is not :leaves | :unmarked_fronts

test "the report says exactly what was lost from a book with spreads" (
  title: Title,
  scheme: PagedScheme,
  spreads: Spreads,
  front: Section,
  body: Section,
) with scenarios {
  book_of(title, scheme, front.fates(), body.fates(), spreads).expect_report()
}

// The sections are kept as in the tests above on padding and on counters, and for the same reasons.
test "sections with spreads may differ by only their padding or a counter" (
  spreads: Spreads,
  front: (Edge, Edge),
  body: (Edge, Edge),
) with scenarios {
  scheme = each(Scheme.padded_front, :padded_body, :counter_first, :counter_last)
  (front_fates, body_fates) = (
    [Fate.kept] + front.0 + List.filled(16, Fate.kept) + front.1 + [Fate.kept],
    [Fate.kept] + body.0 + List.filled(60, Fate.kept) + body.1 + [Fate.kept],
  )
  book_of(:untitled, scheme, front_fates, body_fates, spreads).expect_report()
}

test "the report says exactly how spreads differ from the description" (
  title: Title,
  scheme: PagedScheme,
  spreads: Spreads,
  front: (Section, Guess),
  body: (Section, Guess),
) with scenarios {
  var book = Book {}
  for (is_front, (section, guess)) in [(true, front), (false, body)] {
    (naming, fates) = (Naming { title, scheme, is_front, spreads }, section.fates())
    page_count = batches.pages(0, fates.size - 1).sum(index => naming.image(index, 0).size)
    book.scan(naming, fates, guess.contents(page_count))
  }

  book.expect_report()
}
