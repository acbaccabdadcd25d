// Decides which files are the originals of their pages. A file can be a rescan in two senses:
// - It's *marked* if a word in its name says so. That never changes, and it's all that a Reading
//   knows, so it's what counts until the runs are drawn.
// - In a run, its *role* may also come from how it compares with the other files. Only a Member has
//   a role.
//
// Six passes find the roles, in the order that they have here. None turns a rescan back into an
// original, so those that count the originals count what the earlier ones left. The first three go
// with the steps of `runs.draw_runs`, and the last three need a finished run.
import ./endings
import ./names { Place, Reading }
import ./shapes
import ./shares
import ./sides
import ./takes

const max_overlap = 2  // An operator who comes back to a book may shoot the last leaf again.

// Every role but the first means that the file may be a rescan or an insert, and so can't show that
// its page was scanned.
pub type Role =
  | original
  | marked         // p5_rescan
  | further_shot   // "p5 (2)", among names like p5
  | stand_in       // p007, in a hole among p1 to p9
  | late_take      // p9_take2, where the first takes end at p8
  | possible_shot  // The spread p1-2, beside p1
  | out_of_turn    // 4r, after 3r
  | odd_ending     // p5b, among names like p5

// A file of a run, and its role so far.
pub data Member { reading: Reading, role: Role }

pub fn Member.is_original(self) -> Bool { @role == :original }

// A file keeps the first reason that was found.
fn Member.demote(edit self, role: Role) {
  if @is_original() { @role = role }
}

pub fn originals(members: [Member]) -> List<Reading> {
  members.filter_map(member => if member.is_original() { member.reading } else { none })
}

// Returns each place that has an original, in order.
pub fn original_places(members: [Member]) -> List<Place> {
  var places = Set<Place>()
  for member in members {
    if member.is_original() {
      places.extend([member.reading.place(), member.reading.last_place()])
    }
  }

  places.keys().sorted()
}

// The first pass comes before styles are compared, or the further shots would be a style of their
// own, and could start a run. It takes unmarked files.
//
// Beside p1, names such as p1-2 and "p1 (2)" are further shots, however many pages have them. A
// longer number may be a date or a counter, so that's only a shot if plain names are as common.
pub fn find_further_shots(take unmarked: List<Reading>) -> List<Member> {
  var counts = Map<List<Text>, Int>()
  for reading in unmarked {
    counts.increment(names.pattern_of(reading.tail_without_side()))
  }

  var members = List<Member>()
  for reading in take unmarked {
    tail = reading.tail_without_side()
    is_shot = tail.last() is some(last)
      and last[0].is_digit()
      and counts.get(names.pattern_of(tail[..tail.size - 1])) is some(plain_count)
      and (last.size == 1 or plain_count >= counts[names.pattern_of(tail)])
    members.push(Member { reading, role: if is_shot { :further_shot } else { :original } })
  }

  members
}

// The second comes as each strand of one style joins a run, while the two can still be told apart.
//
// Such a strand takes over from the run, or hands over to it. But one that mostly repeats the run,
// or ends on a page that the run has, may be rescans or a short section. So where it fills a hole
// in the run, it only stands in.
pub fn find_stand_ins(edit strand: [Member], run: [Member]) {
  (own, others) = (original_places(strand), original_places(run))
  if others.is_empty() { return }

  taken = Set.of(others)
  overlap = own.reversed().find_where(place => not taken.has(place)) else own.size
  repeats_run = shares.is_at_least_half(own.count(place => taken.has(place)), own.size)
  if overlap == 0 and not repeats_run { return }

  for edit member in strand {
    // After a long overlap, the run has more likely lost its opening than changed its style.
    is_past_start = overlap > max_overlap or others[0] <= member.reading.place()
    if is_past_start and member.reading.last_place() <= others[others.size - 1] {
      member.demote(:stand_in)
    }
  }
}

// The third waits until every strand has its run, since it only applies to a run of nothing but
// later takes. It takes the runs that differ just by style.
//
// Where those takes go on past all the other files, their first takes were lost.
pub fn find_late_takes(edit runs: [List<Member>]) {
  end = runs
      .flat_map(run => run.filter_map(member => {
        if takes.is_surely_later(member.reading) { none } else { member.reading.last_place() }
      }))
      .max()
    else return

  for edit run in runs {
    if not run.all(member => takes.is_surely_later(member.reading)) { continue }
    for edit member in run {
      if member.reading.place() > end { member.demote(:late_take) }
    }
  }
}

// The last three compare a file with the rest of its run, or of its side in a run of leaves. So
// they wait until the originals so far have shown whether it has leaves. The surest sign comes
// first. Endings come last, since a rescan that's still unfound would have a say in which is usual.
pub fn find_within_side(edit members: [Member]) {
  find_possible_shots(edit members)
  find_out_of_turn(edit members)
  find_odd_endings(edit members)
}

// Beside p1, p1-2 may be just a second shot of page 1, and so may p2-3 be a third beside p2-2. That
// p2-2 is a further shot by now, so this goes by the marks and not by the roles.
fn find_possible_shots(edit members: [Member]) {
  shots = Set.of(members.filter_map(member => {
    reading = member.reading
    if reading.is_marked() or reading.is_spread() { return none }
    (reading.number, shapes.hyphen_number(reading) else 1)
  }))

  for edit member in members {
    if member.reading.is_spread()
        and member.reading.series.numerals == :arabic
        and shots.has((member.reading.number, member.reading.last_page() - 1)) {
      member.demote(:possible_shot)
    }
  }
}

// Where each side has its own number, fronts and backs take turns. A side that follows its like may
// be a second shot, and otherwise the side between them was lost.
fn find_out_of_turn(edit members: [Member]) {
  places = Set.of(members.filter_map(member => {
    has_side = member.reading.side is not none
    if member.is_original() and has_side { member.reading.place() } else { none }
  }))

  if not sides.have_own_numbers(places.keys()) { return }

  for edit member in members {
    (number, is_back) = member.reading.place()
    if member.reading.side is not none and number > 0 and places.has((number - 1, is_back)) {
      member.demote(:out_of_turn)
    }
  }
}

// A name that ends unlike most of the originals can't pass for one.
fn find_odd_endings(edit members: [Member]) {
  odd = endings.find_odd(originals(members))
  for edit member in members {
    if odd.has(member.reading) { member.demote(:odd_ending) }
  }
}
