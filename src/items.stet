// Finds the places to recheck among volumes or short items, whose numbers count upward as pages do.
import ./names { Item, Place, Reading }
import ./rescans { Member }

// The indexes of the runs on either side of a place to recheck.
pub data Break { earlier: Int?, later: Int }

// A run's index and its files, with the items that it begins and ends in.
pub data ItemRun { at: Int, first: Item, last: Item, members: [Member] }

// Takes runs that are named alike, in order. Their items may start over, as in another box.
pub fn breaks(runs: [ItemRun]) -> List<Break> {
  var found = List<Break>(), start = 0
  for at, run in runs {
    if runs.get(at + 1) is some(next) and next.first.number >= run.last.number {
      if next.first.number - run.last.number > 1 {
        found.push(Break { earlier: run.at, later: next.at })
      }

      continue
    }

    first = runs[start].first
    if first.kind != :one_of_several and first.number > 1 {
      found.push(Break { earlier: none, later: runs[start].at })
    }

    if first.kind == :one_of_many { found.append(after_short_items(runs[start..at + 1])) }
    start = at + 1
  }

  found
}

// What a file has in common with its counterparts in other items.
data Form { place: Place, tail: List<Text>, extension: Text }

// Where most items have a file, one that lacks it may have lost it. That leaves no gap if it was
// the item's last page, or if a copy stands in for it.
fn after_short_items(runs: [ItemRun]) -> List<Break> {
  items = runs.chunks_by(run => run.first.number).map(own => Contents(own))
  var holders = Map<Form, List<Int>>()
  for at, item in items {
    for form in item.forms { holders.get_or_insert(form, []).push(at) }
  }

  var found = List<Break>()
  for form, having in holders {
    last = having[having.size - 1]
    if having.size * 2 <= last + 1 { continue }
    for at in 0..last {
      if items[at].lacks_without_gap(form) {
        found.push(Break { earlier: items[at].last_run, later: items[at + 1].first_run })
      }
    }
  }

  found
}

// What one item has, in all its runs.
data Contents {
  first_run: Int,
  last_run: Int,
  forms: Set<Form>,
  originals: Set<Place>,
  last_page: Int,
}

fn Contents.new(runs: [ItemRun]) -> Contents {
  members = runs.flat_map(run => copy run.members)

  // A copy has a form of its own, whichever role its run gave it.
  unmarked = members.filter(member => not member.reading.is_marked())
  pages = members.map(member => member.reading.last_page())
  Contents {
    first_run: runs[0].at,
    last_run: runs[runs.size - 1].at,
    forms: Set.of(unmarked.flat_map(member => forms_of(member.reading))),
    originals: Set.of(rescans.original_places(members)),
    last_page: pages.max() else panic("a run has a file"),
  }
}

// Any other page that has no original is already told by its own run.
fn Contents.lacks_without_gap(self, form: Form) -> Bool {
  not @forms.has(form) and (form.place.0 > @last_page or @originals.has(form.place))
}

// A spread has a form for each of its pages.
fn forms_of(reading: Reading) -> List<Form> {
  tail = names.pattern_of(reading.tail)
  [reading.place(), reading.last_place()].map(place => Form {
    place,
    tail,
    extension: reading.extension,
  })
}
