// Finds the sections whose names differ only in style, such as their padding, ending or format. The
// files of one style are a strand, which either joins a run or starts its own.
import ./names { PageNumber }
import ./rescans { Member }
import ./shares
import ./takes

// With more than this, what follows the page is more likely a time of day or an id, and it's chance
// which files share a strand.
const max_strands = 8

const max_few_repeats = 9  // A strand with more pages than this may be a set of copies.

// All that two names in a series can differ by, apart from their numbers, padding and sides.
data Style { prefix: List<u8>, tail: List<Text>, extension: Text, has_side: Bool }

// Tells a change of style partway through, as in p98 p99 p0100, from a new section, as in p01 p02
// p001 p002.
pub fn split(members: [Member]) -> List<List<Member>> {
  var runs = List<Group>()
  all = strands(members)
  has_few_strands = all.size <= max_strands
  first = members.map(member => member.reading.number).min() else panic("there's a file")
  for strand in take all {
    var own = Group(strand)
    may_start = own.may_start_a_run()
    if runs.find_where(run => not (may_start and starts_over(own, run, first))) is some(at) {
      edit run = runs[at]
      if has_few_strands { rescans.find_stand_ins(edit own.members, run.members) }
      run.pages.add_all(own.pages)
      run.members.append(own.members)
    } else {
      runs.push(own)
    }
  }

  runs.map(run => run.members)
}

// The files of a strand or a run, and the pages that they have.
data Group { members: List<Member>, pages: Set<PageNumber> }

fn Group.new(take members: List<Member>) -> Group {
  pages = Set.of(members.flat_map(member => member.reading.pages()))
  Group { members, pages }
}

// One image isn't a section, even if it's a spread, and nor are further shots.
fn Group.may_start_a_run(self) -> Bool {
  @members.any(member => member.reading.number != @members[0].reading.number)
    and @members.any(member => member.is_original())
}

fn Group.ending_size(self) -> Size { plain_tail(@members[0]).size }

fn Group.last_page(self) -> PageNumber { @pages.keys().max() else panic("a group has a page") }

// Groups the files by style, padding and pass, with the most originals first.
fn strands(members: [Member]) -> List<List<Member>> {
  marks_fronts = members.any(member => member.reading.side == :front)

  // Within one section, the digits before the page can differ only by padding, as in 1/ and 01/.
  is_one_section = members.all(member => member.reading.section == members[0].reading.section)
  by_style = members.group_by(member => {
    reading = member.reading
    Style {
      prefix: reading.file.name[..reading.start()].bytes.filter(
        byte => is_one_section or not byte.is_digit()
      ),
      tail: names.pattern_of(plain_tail(member)),
      extension: reading.extension,
      has_side: marks_fronts and reading.side is not none,
    }
  })

  by_style.values()
    .flat_map(alike => split_by_padding(alike))
    .flat_map(alike => split_by_pass(alike))
    .sorted_by(strand => (-strand.count(each => each.is_original()), strand[0].reading.tail.size))
}

// A further shot has its original's style, once its number is dropped.
fn plain_tail(member: Member) -> List<Text> {
  var tail = member.reading.tail_without_side()
  if member.role == :further_shot { _ = tail.pop() }
  tail
}

// 100 has no zeros to show its padding, so it goes with the padding that came nearest to it: with
// 099 sooner than with 12, and with 99 sooner than with 012.
fn split_by_padding(alike: [Member]) -> List<List<Member>> {
  var by_width = Map<Size, List<Member>>(), highest = Map<Size, PageNumber>()
  for member in alike.sorted_by(member => member.reading.number) {
    width = member.reading.padding()
      else highest.keys()
        .filter(each => each <= member.reading.digits.size)
        .max_by(each => (highest[each], each))
      else 1
    highest[width] = member.reading.number
    by_width.get_or_insert(width, []).push(member)
  }

  by_width.values()
}

// A number after the page may be a date or a scanner's counter. Taken in that order, the files make
// a new pass through the numbers wherever the page falls.
fn split_by_pass(alike: [Member]) -> List<List<Member>> {
  in_order = alike.sorted_by(each => (names.numbers_in(plain_tail(each)), each.reading.number))
  var passes = List<List<Member>>()
  for at, member in in_order {
    if at == 0 or member.reading.number < in_order[at - 1].reading.number { passes.push([]) }
    passes[passes.size - 1].push(member)
  }

  passes
}

// A new section covers most numbers from 1 to its last, and mostly repeats those already taken.
// Rescans are scattered, and a change of padding brings new numbers.
fn starts_over(strand: Group, run: Group, first_page: PageNumber) -> Bool {
  if not strand.repeats(run) { return false }
  if strand.covers_most_from(1) { return true }

  // Copies of a volume that starts late begin where it does. But no section starts over there, so
  // it takes more to tell them from rescans.
  strand.covers_most_from(first_page) and not strand.is_like_rescans_of(run)
}

// Later takes and names with a longer ending aren't the masters. On their own they'd have false
// gaps, or leave a lost last page untold. Any others may be all that's left of the masters.
fn Group.is_like_rescans_of(self, run: Group) -> Bool {
  is_few = @pages.size <= max_few_repeats
  are_later_takes = @members.all(member => takes.is_later(member.reading))
  if are_later_takes or @ending_size() > run.ending_size() {
    ((is_few or are_later_takes) and @members.size < run.members.size)
      or @last_page() > run.last_page()
  } else {
    is_few and not shares.is_over_half(@members.size, run.members.size)
  }
}

fn Group.repeats(self, run: Group) -> Bool {
  shares.is_at_least_half(@pages.count(page => run.pages.has(page)), @pages.size)
}

fn Group.covers_most_from(self, first: PageNumber) -> Bool {
  @pages.all(page => shares.is_over_half(@pages.size, page - first + 1))
}
