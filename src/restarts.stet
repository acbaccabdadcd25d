// Finds where the numbering starts over within one series. Left as one run, two sections would fill
// each other's gaps.
import ./items
import ./names { PageNumber, Reading }
import ./numbering
import ./rescans { Member }
import ./takes

// With more than this, what follows the page is more likely a time of day or an id, and it's chance
// which files share a strand.
const max_strands = 8

const max_few_repeats = 9

// All that two names in a series can differ by, apart from their numbers, padding and sides.
data Style { prefix: List<u8>, tail: List<Text>, extension: Text, has_side: Bool }

// Takes the unmarked files of a series, and returns those of each of its runs.
pub fn split(unmarked: [Reading]) -> List<List<Member>> {
  items.separate(unmarked).flat_map(item => split_by_section(item)).flat_map(stretch => {
    var runs = split_by_style(rescans.find_further_shots(stretch))
    rescans.find_late_takes(edit runs)
    runs
  })
}

// The files that have the same numbers before their page numbers.
data Section { readings: List<Reading>, first: PageNumber, last: PageNumber }

// Takes its files in page order.
fn Section.new(readings: [Reading]) -> Section {
  last = readings.map(reading => reading.last_page()).max() else panic("a section has a file")
  Section { readings, first: readings[0].number, last }
}

// The page that its last image begins on. That's before `last` only if the image is a spread.
fn Section.last_image(self) -> PageNumber { @readings[@readings.size - 1].number }

fn Section.is_one_image(self) -> Bool { @first == @last_image() }

fn Section.has_several_places(self) -> Bool {
  first = @readings[0].place()
  @readings.any(reading => reading.place() != first or reading.last_place() != first)
}

// Whether they differ only in numbers that have no label, such as a time.
fn Section.is_labeled_like(self, other: Section) -> Bool {
  @readings[0].labeled_section() == other.readings[0].labeled_section()
}

// A number before the page may be a chapter, a date or a scanner's counter. Where it changes, the
// page numbers show whether they carry on.
fn split_by_section(unmarked: [Reading]) -> List<List<Reading>> {
  in_order = unmarked.sorted_by(reading => (reading.section, reading.number))
  uncut = in_order.chunks_by(reading => reading.section).map(readings => Section(readings))
  sections = cut_at_restarts(uncut)

  // A number that two runs share is a time and not a chapter, so it can change in mid-run.
  is_timed = sections.size > uncut.size

  each_starts_over = all_start_over(sections)
  var stretches = List<List<Reading>>(), reached = 0  // The latest section that wasn't a detour
  for at, section in sections {
    if at == 0 {
      stretches.push([])
    } else if each_starts_over {
      if not (is_timed and carries_straight_on(sections[at - 1], section)) { stretches.push([]) }
    } else if not is_detour(sections[reached], sections[at..]) {
      if not carries_on(sections[reached], section) { stretches.push([]) }
      reached = at
    }

    stretches[stretches.size - 1].extend(section.readings)
  }

  stretches
}

// Cuts in two each section that ends one run and begins the next, as the minute 0902 does in
// 0901_p2 0902_p3 0902_p1 0903_p2.
fn cut_at_restarts(sections: [Section]) -> List<Section> {
  var all = List<Section>(), at = 0
  while at < sections.size {
    all.push(sections[at])
    cuts = exact_cuts(sections[at], sections[at + 1..])
    at += 1 + cuts.size
    for (ending, beginning) in take cuts { all.append([ending, beginning]) }
  }

  all
}

// Returns the higher and lower pages of the first of `rest`, if they fit exactly between their
// neighbors. The next may need cutting too, and then either all of them fit or none is cut.
fn exact_cuts(before: Section, rest: [Section]) -> List<(Section, Section)> {
  var cuts = List<(Section, Section)>()
  for section in rest {
    earlier = if cuts.last() is some((_, beginning)) { beginning } else { before }
    if not (section.first == 1 <= earlier.last < section.last_image()) {
      (ending, _) = cuts.last() else break
      if carries_straight_on(earlier, section) and not turns_leaf(ending, section) { return cuts }
      break
    }

    at = section.readings.partition_point(reading => reading.number <= earlier.last)
    (lower, higher) = (Section(section.readings[..at]), Section(section.readings[at..]))
    is_unbroken = numbering.pages_of(lower.readings).size == lower.last
    if not (is_unbroken and carries_straight_on(earlier, higher)) { break }
    cuts.push((higher, lower))
  }

  []
}

fn carries_straight_on(earlier: Section, later: Section) -> Bool {
  later.first == earlier.last + 1 and earlier.is_labeled_like(later)
}

// Whether `later` begins with just the back of the leaf that `earlier` ends on.
fn turns_leaf(earlier: Section, later: Section) -> Bool {
  back = (earlier.last, true)
  later.readings.map(reading => reading.place()).min() == back
    and not earlier.readings.any(reading => reading.place() == back)
}

// If a second section begins at 1, then one that begins at 40 has more likely lost its start. But
// not if as many begin just where the one before them ended, which can't all be chance. And under a
// counter, each section is just one shot.
fn all_start_over(sections: [Section]) -> Bool {
  var following = 0
  for at in 1..sections.size {
    if sections[at].first == sections[at - 1].last + 1 { following += 1 }
  }

  starting = sections.count(section => section.first <= 1)
  starting > max(following, 1)
    and (sections.any(section => not section.is_one_image()) or are_more_than_shots(sections))
}

// Whether sections of one page or leaf are something more than a counter's shots. They are if a
// label says so, or if they're folders that hold both sides.
fn are_more_than_shots(sections: [Section]) -> Bool {
  has_leaves = sections.any(section => section.has_several_places())
  for at in 1..sections.size {
    is_new_folder = sections[at - 1].readings[0].folder() != sections[at].readings[0].folder()
    if sections[at - 1].is_labeled_like(sections[at]) and not (has_leaves and is_new_folder) {
      return false
    }
  }

  true
}

// Under a counter, a page's other side or its second shot is a section with the same number. But
// page 1 of another letter is neither.
fn carries_on(earlier: Section, later: Section) -> Bool {
  later.first > earlier.last
    or (later.first == later.last == earlier.last
      and (later.first > 1 or earlier.is_labeled_like(later)))
    or is_reshot_as_spread(earlier, later)
}

// Whether `later` is just a spread that goes back no further than the image before it.
fn is_reshot_as_spread(earlier: Section, later: Section) -> Bool {
  later.is_one_image()
    and earlier.last_image() <= later.first < later.last
    and earlier.is_labeled_like(later)
}

// Whether `rest` goes back for one image, and then on from just where `earlier` left off. A section
// that started over would have had to lose exactly the pages on both sides of that one.
fn is_detour(earlier: Section, rest: [Section]) -> Bool {
  page = rest[0].first
  next = rest.first_where(section => section.first != page or not section.is_one_image())
    else return false
  1 < page < earlier.last and earlier.last <= next.first <= earlier.last + 1
}

// Tells a change of style partway through, as in p98 p99 p0100, from a new section, as in p01 p02
// p001 p002.
fn split_by_style(members: [Member]) -> List<List<Member>> {
  var runs = List<Group>()
  all = strands(members)
  has_few_strands = all.size <= max_strands
  first = members.map(member => member.reading.number).min() else panic("there's a file")
  for strand in take all {
    var own = Group(strand)
    may_start = own.may_start_a_run()
    if runs.find_where(run => not (may_start and starts_over(own, run, first))) is some(at) {
      edit run = runs[at]
      if has_few_strands { rescans.find_stand_ins(edit own.members, run.members) }
      run.pages.add_all(own.pages)
      run.members.append(own.members)
    } else {
      runs.push(own)
    }
  }

  runs.map(run => run.members)
}

// The files of a strand or a run, and the pages that they have.
data Group { members: List<Member>, pages: Set<PageNumber> }

fn Group.new(take members: List<Member>) -> Group {
  pages = Set.of(members.flat_map(member => member.reading.pages()))
  Group { members, pages }
}

// One image isn't a section, even if it's a spread, and nor are further shots.
fn Group.may_start_a_run(self) -> Bool {
  @members.any(member => member.reading.number != @members[0].reading.number)
    and @members.any(member => member.is_original())
}

fn Group.ending_size(self) -> Size { plain_tail(@members[0]).size }

fn Group.last_page(self) -> PageNumber { @pages.keys().max() else panic("a group has a page") }

// Groups the files by style, padding and pass, with the most originals first.
fn strands(members: [Member]) -> List<List<Member>> {
  marks_fronts = members.any(member => member.reading.side == :front)

  // Within one section, the digits before the page can differ only by padding, as in 1/ and 01/.
  is_one_section = members.all(member => member.reading.section == members[0].reading.section)
  by_style = members.group_by(member => {
    reading = member.reading
    Style {
      prefix: reading.file.name[..reading.start()].bytes.filter(
        byte => is_one_section or not byte.is_digit()
      ),
      tail: names.pattern_of(plain_tail(member)),
      extension: reading.extension,
      has_side: marks_fronts and reading.side is not none,
    }
  })

  by_style.values()
    .flat_map(alike => split_by_padding(alike))
    .flat_map(alike => split_by_pass(alike))
    .sorted_by(strand => (-strand.count(each => each.is_original()), strand[0].reading.tail.size))
}

// A further shot has its original's style, once its number is dropped.
fn plain_tail(member: Member) -> List<Text> {
  var tail = member.reading.tail_without_side()
  if member.role == :further_shot { _ = tail.pop() }
  tail
}

// 100 has no zeros to show its padding, so it goes with the padding that came nearest to it: with
// 099 sooner than with 12, and with 99 sooner than with 012.
fn split_by_padding(alike: [Member]) -> List<List<Member>> {
  var by_width = Map<Size, List<Member>>(), highest = Map<Size, PageNumber>()
  for member in alike.sorted_by(member => member.reading.number) {
    width = member.reading.padding()
      else highest.keys()
        .filter(each => each <= member.reading.digits.size)
        .max_by(each => (highest[each], each))
      else 1
    highest[width] = member.reading.number
    by_width.get_or_insert(width, []).push(member)
  }

  by_width.values()
}

// A number after the page may be a date or a scanner's counter. Taken in that order, the files make
// a new pass through the numbers wherever the page falls.
fn split_by_pass(alike: [Member]) -> List<List<Member>> {
  in_order = alike.sorted_by(each => (names.numbers_in(plain_tail(each)), each.reading.number))
  var passes = List<List<Member>>()
  for at, member in in_order {
    if at == 0 or member.reading.number < in_order[at - 1].reading.number { passes.push([]) }
    passes[passes.size - 1].push(member)
  }

  passes
}

// A new section covers most numbers from 1 to its last, and mostly repeats those already taken.
// Rescans are scattered, and a change of padding brings new numbers.
fn starts_over(strand: Group, run: Group, first_page: PageNumber) -> Bool {
  size = strand.pages.size
  if strand.pages.count(page => run.pages.has(page)) * 2 < size { return false }
  if strand.covers_most_from(1) { return true }

  // Copies of a volume that starts late begin where it does. But no section starts over there, so
  // it takes more to tell them from rescans.
  strand.covers_most_from(first_page) and not strand.is_like_rescans_of(run)
}

// Later takes and names with a longer ending aren't the masters. On their own they'd have false
// gaps, or leave a lost last page untold. Any others may be all that's left of the masters.
fn Group.is_like_rescans_of(self, run: Group) -> Bool {
  is_few = @pages.size <= max_few_repeats
  are_later_takes = @members.all(member => takes.is_later(member.reading))
  if are_later_takes or @ending_size() > run.ending_size() {
    ((is_few or are_later_takes) and @members.size < run.members.size)
      or @last_page() > run.last_page()
  } else {
    is_few and @members.size * 2 <= run.members.size
  }
}

fn Group.covers_most_from(self, first: PageNumber) -> Bool {
  @pages.all(page => page - first + 1 < @pages.size * 2)
}
