// Finds where a number other than the page skips. The names can't settle whether pages were lost
// there, so these are only doubts, and they change no run.
import ./gaps { Position }
import ./names { Reading }
import ./order { File }

pub data Skip { before: File, after: File }

// A file of a run, and where it is in that run.
pub data Placed { reading: Reading, position: Position }

// Takes the files of one run.
pub fn within(run: [Placed]) -> List<Skip> { beside_pages(run) }

// A page number with no label may really be a counter, and a number that keeps step with it the
// page. One that starts higher is more likely a camera's, which skips each shot that's thrown away.
fn beside_pages(run: [Placed]) -> List<Skip> {
  series = run[0].reading.series
  if series.numerals != :arabic or series.is_labeled() { return [] }

  originals = run
    .filter(each => not each.reading.is_rescan)
    .sorted_by(each => (each.position, each.reading.other_numbers()))
  first = originals.first() else return []
  others = originals.map(each => each.reading.other_numbers())
  var steps = Set<Size>()  // Each is the index of the original after a skip.
  for place, start in others[0] {
    values = others.map(numbers => numbers.get(place))
    if start > first.reading.number or not mostly_rises_by_one(values) { continue }

    taken = Taken(run.filter_map(each => each.reading.other_numbers().get(place)))
    for at in 1..values.size {
      if values[at - 1] is some(low) and values[at] is some(high) and taken.has_hole(low, high) {
        steps.add(at)
      }
    }
  }

  // A hole in the positions is already told as a gap.
  positions = Taken(run.map(each => Int(each.position)))
  steps.keys()
    .sorted()
    .filter(at => not positions.has_hole(originals[at - 1].position, originals[at].position))
    .map(at => Skip { before: originals[at - 1].reading.file, after: originals[at].reading.file })
}

fn mostly_rises_by_one(values: [Int?]) -> Bool {
  var rises = 0
  for at in 1..values.size {
    if values[at - 1] is some(low) and values[at] is some(high) and high - low == 1 { rises += 1 }
  }

  rises * 2 > values.size - 1
}

// The values that some file has, each with how many are below it.
type Taken { ranks: Map<Int, Size> }

fn Taken.new(values: [Int]) -> Taken {
  var ranks = Map<Int, Size>()
  for rank, value in Set.of(values).keys().sorted() { ranks[value] = rank }
  Taken { ranks }
}

// Whether no file has some value above `low` and below `high`, both of which are taken.
fn Taken.has_hole(self, low: Int, high: Int) -> Bool { high - low > @ranks[high] - @ranks[low] }
