// Recognizes the numbers that count takes of a page, as in p7_take2 and p7_v2. The words for them
// have other meanings too, so each question accepts those that its answer can afford.
import ./names { Reading, Series }

const sure_label = "take"

// The others may also name a volume. "shot" isn't here, since roll1_shot2 may well be a page.
const labels: List<Text> = [sure_label, "v", "ver", "version"]

// Whether the series' own number counts takes, and so may not be the page.
pub fn are_counted_by(series: Series) -> Bool {
  series.words.last() is some(word) and labels.has(word)
}

// As in p7_take2 and p7_v2_600dpi. This only shows that the file isn't the first of its kind, and
// that's as true of a second volume.
pub fn is_later(reading: Reading) -> Bool {
  at = reading.tail.find_last_where(word => labels.has(word)) else return false
  reading.tail.get(at + 1)?.to_int() is some(number) and number > 1
}

// As in p7_take2, but not p7_v2. This shows that the page should have a first take too, whereas a
// second volume can be longer than the first.
pub fn is_surely_later(reading: Reading) -> Bool {
  is_later(reading) and reading.tail.has(sure_label)
}

// As in p7_take1, p7_shot1 and p7-1, but not p7_vol1 or p7_2027-3-1. It's only asked once the page
// is chosen, and only believed of most of a run, so "shot" or no word at all will do. But the 1 has
// to be written just so, at the very end, since the run's endings are compared by it.
pub fn is_first(reading: Reading) -> Bool {
  tail = reading.tail
  tail.last() == "1"
    and (tail.size == 1 or labels.has(tail[tail.size - 2]) or tail[tail.size - 2] == "shot")
}
