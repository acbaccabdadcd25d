// Tells a rescan word in a book's own title, as in copy_book/p1, from one that marks a rescan.
import ./names { Reading }
import ./numbering

// A series that has no originals, but more pages than the batch has originals, is the book itself.
// Returns its commonest rescan word, as many times as the title has it. The names then have to be
// read again, since their other rescan words may still be real marks.
pub fn find_words(all_series: [List<Reading>]) -> List<Text>? {
  original_count = all_series.sum(series => {
    series.sum(reading => if reading.is_marked() { 0 } else { reading.pages().size })
  })

  marked = all_series.filter(series => series.all(reading => reading.is_marked()))
  book = try marked.max_by(series => numbering.pages_of(series).size)
  if numbering.pages_of(book).size <= original_count { return none }

  // For each word, how often it's in each of the names that have it
  var counts = Map<Text, List<Size>>()
  for reading in book {
    for word in Set.of(reading.marks) {
      counts.get_or_insert(word, []).push(reading.marks.count(mark => mark == word))
    }
  }

  commonest = counts.entry_list().max_by(entry => entry.value.size) else panic("each has a mark")
  List.filled(commonest.value.min() else panic("some name has it"), commonest.key)
}
