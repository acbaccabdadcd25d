// An item is a volume, a deed or the like, whose number counts upward as pages do, though it has
// pages of its own. This module finds the items, keeps them apart, and says where one may be lost.
import ./behavior { Behaviors }
import ./names { PageNumber, Place, Reading }
import ./rescans { Member }
import ./shares

pub data Item { kind: Kind, number: PageNumber }

// - A `volume` follows the page, as in 001_vol3.
// - Items are `all_short`, as in deed9_p1, if they far outnumber the pages of even the longest.
// - They're `mostly_short` if they only far outnumber the pages of most. Those may be just chapters
//   or minutes, which can carry on from each other and start at any number.
//
// A skip is doubtful in every kind. Only items that are all short are expected to be of one length,
// and to start over in each box or volume.
pub table Kind | is_own_run: Bool | starts_at_one: Bool | is_uniform: Bool | starts_over: Bool {
  volume       | true             | true                | false            | false
  all_short    | true             | true                | true             | true
  mostly_short | false            | false               | false            | false
}

// Takes a page that has a take or a volume after it, and all the readings of its name. Returns the
// page with its volume, if it has one.
pub fn in_volume(page: Reading, readings: [Reading], behaviors: Behaviors) -> Reading {
  volume = readings.first_where(reading => {
    reading.start() > page.start()
      and reading.series.names_a_division()
      and behaviors[reading.series].counts_upward
  })

  Reading { ..page, item: volume.map(reading => Item { kind: :volume, number: reading.number }) }
}

// Takes the readings of one name, of which the one at `best` behaves most like a page. Returns the
// page, with its short item if it has one.
pub fn in_short_item(readings: [Reading], best: Size, behaviors: Behaviors) -> Reading {
  // Items that are all short vary so much more than their pages that they pass for the page.
  seeming = readings[best]
  later = readings[best + 1..]
  if later.last_where(page => counts_short_items(seeming, page, behaviors)) is some(page) {
    return Reading { ..page, item: Item { kind: :all_short, number: seeming.number } }
  }

  // Otherwise it's less sure, so the items have to count upward after a word of their own.
  item = readings[..best].last_where(reading => {
    counts_short_items(reading, seeming, behaviors)
      and behaviors[reading.series].counts_upward
      and reading.series.words.last() is some(word)
      and word != "#"
  }) else return seeming

  Reading { ..seeming, item: Item { kind: :mostly_short, number: item.number } }
}

// Whether at least half the items have over one page, and the items far outnumber those pages.
fn counts_short_items(item: Reading, page: Reading, behaviors: Behaviors) -> Bool {
  if item.series.is_labeled() or not page.series.is_labeled() { return false }
  items = behaviors[item.series]
  pages = behaviors[page.series]
  item_count = max(items.total, pages.section_sizes.size)
  pages.mostly_starts_over
    and not items.has_both_sides
    and shares.is_at_least_half(pages.short_sections(items.total), item_count)
}

// Items can only divide a series if each of its files is in one.
pub fn settle(edit series: [Reading]) {
  if series.all(reading => reading.item is not none) { return }
  for edit reading in series { reading.item = none }
}

// Divides the files of a series into those that may share a run.
pub fn separate(series: [Reading]) -> List<List<Reading>> {
  series
    .group_by(reading => if reading.item?.kind.is_own_run == true { reading.item } else { none })
    .values()
}

// Whether the item's number is expected to change where a section's does, as it does from
// vol1/deed9 to vol3/deed1. That then doesn't excuse a skip in the section's.
pub fn change_with_section(reading: Reading) -> Bool { reading.item?.kind.starts_over == true }

// The indexes of the runs on either side of a place to recheck.
pub data Break { earlier: Int?, later: Int }

// A run's index and its files, with the items that it begins and ends in.
pub data ItemRun { at: Int, first: Item, last: Item, members: [Member] }

// Takes runs that are named alike, in order. Their items may start over, as in another box.
pub fn breaks(runs: [ItemRun]) -> List<Break> {
  var found = List<Break>(), start = 0
  for at, run in runs {
    if runs.get(at + 1) is some(next) and next.first.number >= run.last.number {
      if next.first.number - run.last.number > 1 {
        found.push(Break { earlier: run.at, later: next.at })
      }

      continue
    }

    first = runs[start].first
    if first.kind.starts_at_one and first.number > 1 {
      found.push(Break { earlier: none, later: runs[start].at })
    }

    if first.kind.is_uniform { found.append(after_short_items(runs[start..at + 1])) }
    start = at + 1
  }

  found
}

// What a file has in common with its counterparts in other items.
data Form { place: Place, tail: List<Text>, extension: Text }

// Where most items have a file, one that lacks it may have lost it. That leaves no gap if it was
// the item's last page, or if a copy stands in for it.
fn after_short_items(runs: [ItemRun]) -> List<Break> {
  items = runs.chunks_by(run => run.first.number).map(own => Contents(own))
  var holders = Map<Form, List<Int>>()
  for at, item in items {
    for form in item.forms { holders.get_or_insert(form, []).push(at) }
  }

  var found = List<Break>()
  for form, having in holders {
    last = having[having.size - 1]
    if not shares.is_over_half(having.size, last + 1) { continue }
    for at in 0..last {
      if items[at].lacks_without_gap(form) {
        found.push(Break { earlier: items[at].last_run, later: items[at + 1].first_run })
      }
    }
  }

  found
}

// What one item has, in all its runs.
data Contents {
  first_run: Int,
  last_run: Int,
  forms: Set<Form>,
  originals: Set<Place>,
  last_page: Int,
}

fn Contents.new(runs: [ItemRun]) -> Contents {
  members = runs.flat_map(run => copy run.members)

  // A copy has a form of its own, whichever role its run gave it.
  unmarked = members.filter(member => not member.reading.is_marked())
  pages = members.map(member => member.reading.last_page())
  Contents {
    first_run: runs[0].at,
    last_run: runs[runs.size - 1].at,
    forms: Set.of(unmarked.flat_map(member => forms_of(member.reading))),
    originals: Set.of(rescans.original_places(members)),
    last_page: pages.max() else panic("a run has a file"),
  }
}

// Any other page that has no original is already told by its own run.
fn Contents.lacks_without_gap(self, form: Form) -> Bool {
  not @forms.has(form) and (form.place.0 > @last_page or @originals.has(form.place))
}

// A spread has a form for each of its pages.
fn forms_of(reading: Reading) -> List<Form> {
  tail = names.pattern_of(reading.tail)
  [reading.place(), reading.last_place()].map(place => Form {
    place,
    tail,
    extension: reading.extension,
  })
}
