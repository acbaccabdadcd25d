// Finds where the page numbers start over as a number before them changes. Left as one run, two
// sections would fill each other's gaps.
import ./names { PageNumber, Reading }
import ./numbering

// The files that have the same numbers before their page numbers. That may be a whole chapter, or
// just one of a counter's shots.
data Block { readings: List<Reading>, first: PageNumber, last: PageNumber }

// Takes its files in page order.
fn Block.new(readings: [Reading]) -> Block {
  last = readings.map(reading => reading.last_page()).max() else panic("a block has a file")
  Block { readings, first: readings[0].number, last }
}

// The page that its last image begins on. That's before `last` only if the image is a spread.
fn Block.last_image(self) -> PageNumber { @readings[@readings.size - 1].number }

fn Block.is_one_image(self) -> Bool { @first == @last_image() }

fn Block.has_several_places(self) -> Bool {
  first = @readings[0].place()
  @readings.any(reading => reading.place() != first or reading.last_place() != first)
}

// Whether they differ only in numbers that have no label, such as a time.
fn Block.is_labeled_like(self, other: Block) -> Bool {
  @readings[0].labeled_section() == other.readings[0].labeled_section()
}

// A number before the page may be a chapter, a date or a scanner's counter. Where it changes, the
// page numbers show whether they carry on. Takes unmarked files, and returns those of each stretch
// that does.
pub fn split(unmarked: [Reading]) -> List<List<Reading>> {
  in_order = unmarked.sorted_by(reading => (reading.section, reading.number))
  uncut = in_order.chunks_by(reading => reading.section).map(readings => Block(readings))
  blocks = cut_at_restarts(uncut)

  // A number that two runs share is a time and not a chapter, so it can change in mid-run.
  is_timed = blocks.size > uncut.size

  each_starts_over = all_start_over(blocks)
  var stretches = List<List<Reading>>(), reached = 0  // The latest block that wasn't a detour
  for at, block in blocks {
    if at == 0 {
      stretches.push([])
    } else if each_starts_over {
      if not (is_timed and carries_straight_on(blocks[at - 1], block)) { stretches.push([]) }
    } else if not is_detour(blocks[reached], blocks[at..]) {
      if not carries_on(blocks[reached], block) { stretches.push([]) }
      reached = at
    }

    stretches[stretches.size - 1].extend(block.readings)
  }

  stretches
}

// Cuts in two each block that ends one run and begins the next, as the minute 0902 does in
// 0901_p2 0902_p3 0902_p1 0903_p2.
fn cut_at_restarts(blocks: [Block]) -> List<Block> {
  var all = List<Block>(), at = 0
  while at < blocks.size {
    all.push(blocks[at])
    cuts = exact_cuts(blocks[at], blocks[at + 1..])
    at += 1 + cuts.size
    for (ending, beginning) in take cuts { all.append([ending, beginning]) }
  }

  all
}

// Returns the higher and lower pages of the first of `rest`, if they fit exactly between their
// neighbors. The next may need cutting too, and then either all of them fit or none is cut.
fn exact_cuts(before: Block, rest: [Block]) -> List<(Block, Block)> {
  var cuts = List<(Block, Block)>()
  for block in rest {
    earlier = if cuts.last() is some((_, beginning)) { beginning } else { before }
    if not (block.first == 1 <= earlier.last < block.last_image()) {
      (ending, _) = cuts.last() else break
      if carries_straight_on(earlier, block) and not turns_leaf(ending, block) { return cuts }
      break
    }

    at = block.readings.partition_point(reading => reading.number <= earlier.last)
    (lower, higher) = (Block(block.readings[..at]), Block(block.readings[at..]))
    is_unbroken = numbering.pages_of(lower.readings).size == lower.last
    if not (is_unbroken and carries_straight_on(earlier, higher)) { break }
    cuts.push((higher, lower))
  }

  []
}

fn carries_straight_on(earlier: Block, later: Block) -> Bool {
  later.first == earlier.last + 1 and earlier.is_labeled_like(later)
}

// Whether `later` begins with just the back of the leaf that `earlier` ends on.
fn turns_leaf(earlier: Block, later: Block) -> Bool {
  back = (earlier.last, true)
  later.readings.map(reading => reading.place()).min() == back
    and not earlier.readings.any(reading => reading.place() == back)
}

// If a second block begins at 1, then one that begins at 40 has more likely lost its start. But
// not if as many begin just where the one before them ended, which can't all be chance. And under a
// counter, each block is just one shot.
fn all_start_over(blocks: [Block]) -> Bool {
  var following = 0
  for at in 1..blocks.size {
    if blocks[at].first == blocks[at - 1].last + 1 { following += 1 }
  }

  starting = blocks.count(block => block.first <= 1)
  starting > max(following, 1)
    and (blocks.any(block => not block.is_one_image()) or are_more_than_shots(blocks))
}

// Whether blocks of one page or leaf are something more than a counter's shots. They are if a
// label says so, or if they're folders that hold both sides.
fn are_more_than_shots(blocks: [Block]) -> Bool {
  has_leaves = blocks.any(block => block.has_several_places())
  for at in 1..blocks.size {
    is_new_folder = blocks[at - 1].readings[0].folder() != blocks[at].readings[0].folder()
    if blocks[at - 1].is_labeled_like(blocks[at]) and not (has_leaves and is_new_folder) {
      return false
    }
  }

  true
}

// Under a counter, a page's other side or its second shot is a block with the same number. But
// page 1 of another letter is neither.
fn carries_on(earlier: Block, later: Block) -> Bool {
  later.first > earlier.last
    or (later.first == later.last == earlier.last
      and (later.first > 1 or earlier.is_labeled_like(later)))
    or is_reshot_as_spread(earlier, later)
}

// Whether `later` is just a spread that goes back no further than the image before it.
fn is_reshot_as_spread(earlier: Block, later: Block) -> Bool {
  later.is_one_image()
    and earlier.last_image() <= later.first < later.last
    and earlier.is_labeled_like(later)
}

// Whether `rest` goes back for one image, and then on from just where `earlier` left off. A section
// that started over would have had to lose exactly the pages on both sides of that one.
fn is_detour(earlier: Block, rest: [Block]) -> Bool {
  page = rest[0].first
  next =
    rest.first_where(block => block.first != page or not block.is_one_image()) else return false
  1 < page < earlier.last and earlier.last <= next.first <= earlier.last + 1
}
