# Notes

## Open questions
There are none.

## Rules that must always hold
1. A rescan never hides a gap, even if it makes the count come out right.
2. If a page between two scanned pages of a run has no file, I'm told. In a checked run that goes
   instead for each page that the book has, and a page that it doesn't have is never called missing.
   No page that has a file in a run is called missing from it, and that includes both pages of a
   spread.
3. A section that starts its numbering over isn't reported as lost pages. A whole book gets no gap
   and no doubt even if it starts over before an unbroken counter, or within one value of a number
   before the page, as given below.
4. Every filename that I give lands in one run, or is shown as unplaced.
5. Each gap in a run names the files on either side of it, or the nearest one if it's at an end of a
   checked run.
6. I get no report if strverscmp's answers contradict each other, and leading zeros never make or
   hide a gap.
7. I'm warned that pages lost from the end of a run leave no gap, for every run that isn't checked.
8. A skip in another number, of a kind given below, never exits with 0, and its line names the files
   on either side, or just the first file if the number starts late.
9. With a description, exit 0 means that every page the book has, first and last included, has an
   original, and every extra is there.

## Other rules
- The list's own order doesn't matter. Blank lines and spaces around a name are ignored. A list
  that's empty or has a zero byte is refused.
- A page that has only a rescan, and a run that starts after 1, are doubtful and not missing.
- A name whose extension isn't an image's, a hidden file and a line of over 4,096 bytes are
  unplaced. A name with no extension is taken for an image.
- The page number is in the last part of the path, and has a value of at most 18 digits.
- Of several numbers, the page is one that follows a label such as `p` or `fol`, and has over a
  third as many values as any other or keeps up with a counter. Otherwise it's the last that counts
  upward across the batch's originals, or else the one that varies most. A number after `ch`, `vol`,
  `letter`, `item` or the like is passed over if a later one varies. Roman numerals that are nearly
  all different count upward, however far apart they are.
- A number after `take`, `v`, `vol`, `part`, `ch` or the like isn't the page if an earlier one
  counts upward, and has at least as many values, or three times as many if a word runs into it
  (`map3`). That one can't be a section's or a counter's. Each such volume is then a run of its own,
  however much it lost, unless some name in the set has a different form before the volume's number.
- A labeled number is also the page after many short items: at least half of them have from two
  pages to a third as many as there are items, and most begin at 0 or 1. A skip in the item's
  number is then doubtful, if it counts upward after any word.
- Where the items are three times as many as even the longest one's pages, each is its own run, and
  any skip is doubtful. So is a first item above 1. So is an item that lacks a file which most have,
  up to the last that has it, unless its own run already tells of that page. The batch may be whole,
  and these are doubtful all the same, as is a first volume above 1 (`001_vol2`). None of this
  applies after `letter`, `ch` or the like, which keep their own rules.
- The `V` in `part_V` is no side.
- A number that's followed by `r` in some names and `v` in others counts as labeled. An unbroken
  number after an unlabeled one is a counter if it starts no lower, and has more values, but under a
  third more.
- Where an unbroken counter follows a number that counts upward and starts over at 1, that number
  counts as labeled, though a real label comes first. Marked rescans may have some of the counter's
  values. In the counter's order, the number has to rise by 1 to 3, or turn a leaf, in at least half
  the steps that don't end at 1. It starts over where it falls to 1, or is 1 just after Roman pages
  or differently named ones. Across different names it has to rise in over half of all the steps
  where it doesn't start over. Further shots such as `1_07 (2)` can't show this by themselves.
- An unlabeled number that's the same in all such names (`map_1890`) is unplaced. So are Roman
  numerals that never vary, or are all single letters (`appendix_c`).
- Zeros just before a Roman numeral are its padding, if names like it have another numeral, and one
  of them has several letters. From xl up, the other has to be within ten, so `000c` is an insert.
  `000v` is the back of leaf 0 beside `000` or `000r`, or among sides if no other numeral is padded.
- `foli` is `fol` and i, unless names like it have `fo` and a numeral from xl to xlix.
- Names with different words before the page number are in different runs.
- Where a number before the page changes (a chapter, a date, a counter), the run goes on if the page
  number rises, and a new one starts if it doesn't. It also goes on past one earlier page, other
  than page 1, if the next is just where it left off.
- If two or more such sections begin at 0 or 1, each is its own run, unless as many begin just where
  the one before them ended. So of just two chapters, a second that lost exactly as many opening
  pages as the first has is read as carrying on. Any other unmarked rescan of an earlier page starts
  a run of its own, which can show gaps that aren't real.
- Sections that all have just one page or leaf start over like that only if a word such as `letter`
  names them, or if each is a folder and some have both sides. Otherwise they're a counter's shots.
- One value of an unlabeled number before the page, such as a minute, ends one run and begins the
  next if the fit is exact: its higher pages begin just after the last of the value before, its
  lower ones run unbroken from 1, and the value after begins just after those. That value may be
  shared in turn. Any labeled numbers, such as `vol2`, have to stay the same. Once a value is
  shared, any other in such names that begins just where the one before it ended carries on its run.
- Names that differ only in padding, punctuation, ending or format are a separate run if they cover
  over half the numbers from 1 to their last, and at least half of those are already taken. So are
  names whose page falls back while a counter or a date after it goes on. Otherwise they join the
  run. If half of them repeat its pages, or their last does, those that fill a hole in it count as
  rescans. If their last three do, so do those that come before its start. Neither applies in a
  run that falls back or changes style more than seven times, as times of day do.
- Where the pages start after 1, such names are also a separate run if they cover over half the
  numbers from that first page to their last. But they still join if they have at most nine pages
  and at most half as many files as the run. With a longer ending, they join if they have at most
  nine pages and fewer files than the run, or if they go on past its last page. So do later takes,
  however many pages they have.
- A number with no leading zeros goes with the padding that came nearest to it, so `100` follows
  `99` sooner than `012`. In a tie it goes with the wider.
- `rescan`, `re-scan`, `redo`, `retake`, `reshoot`, `copy`, `dup` and the like mark a rescan,
  anywhere in the path. A rescan that matches no run is unplaced. If the name ends with such a word
  and one digit, and has another number, the digit counts attempts, so `ms7_rescan_5` isn't page 5.
- Those words may end with `s`, as in `reshoots`. `copies` marks nothing, since it may name a
  section.
- If names that all have such a word cover more pages than the batch has originals, their commonest
  one is part of the title (`copy_book/`). It's then an ordinary word in every name, as many times
  as the title has it. Other rescan words still mark rescans.
- A marked rescan with a counter of its own goes to a run whose pages span its number, or else come
  nearest. Of several, it goes to the last that was begun before it.
- A name that ends unlike the rest of its run (`p12b`, `p12-2`, `p12_plate`) counts as a rescan. So
  does `p12_v2`, where most end with `v1`, `take1` or a bare 1. An ending is let off if it's over
  half as common as the usual one, shares no page with it and doesn't just add a word to it
  (`1_left 2_right`).
- A later take that most pages have is a run of its own, with or without `p`, so the pages that lack
  it are gaps. Where that's `take2` or later, its pages after the last first take count as rescans.
  Those of `v2` don't, since that may be a longer volume.
- Beside `p5`, `p5-2` and `p5 (2)` are always further shots, and never a second section or an
  original. A longer number (`p5_0012`) is one only if plain names are at least as common.
- `r`, `recto`, `a`, `f` and `front` after the number mean a front, and `v`, `verso`, `b` and `back`
  a back. A run counts leaves if most numbers have a side, or if only backs are marked and two say
  `v` or `verso`. It counts pages if each side has its own number (`1r 2v 3r 4v`), and
  then a side that follows its like (`3r 4r`) counts as a rescan.
- `12_v2` is a version, unless other names end like `12_r2`. `iv` is the back of leaf i if there are
  names like `ir`, unless its own section has none of those, and has pages like `iii`.
- In a run of leaves, a name with no side is the front if no fronts are marked, and else unplaced.
- In a run whose page is in digits and follows no label, even if it has sides, another number is
  watched if it starts no higher than the page, and rises by exactly 1 in over half the steps from
  one original to the next. A step is doubtful where it skips a value that no file of the run has in
  that place, unless the run has no file for some page in that step. A step gets one line, however
  many numbers skip.
- Where files that count as one page differ in a number after a page label, each skip in that number
  is doubtful: `deed7_p1 deed7_p3`. By rule 1 it stays so if the numbers between have only files
  with a rescan word or a longer ending, such as `deed7_p2_rescan` or `deed7_p2 (2)`.
- Runs that have the same words before the page are taken in the order of their sections' numbers.
  It's doubtful where a number after `ch`, `vol`, `letter` or the like skips from one to the next,
  and every other number before the page stays the same. That number may follow the page, as in
  `p1_vol3`. The line names the earlier run's last file, and the later run's first. If another
  number changes too there's no doubt, since a description catches that.
- A run's skips come after its other doubts. A skip between two runs goes with the earlier.
- Leading zeros are only blamed for the order of names in one run that are the same up to the page,
  so those in a chapter's number or a counter get no warning.
- A needless look costs less than a lost page, so the false alarms in README.md aren't let through.
- Bytes that aren't UTF-8, and control characters, are printed as U+FFFD.

## Other rules, on spreads
- A spread is a name with no side, whose page number is followed directly by a hyphen and the next
  page's number. Both are digits, with any padding, or both are Roman.
- It's one file, in one run, and stands for each of its pages wherever that page's file is named. A
  doubt about just its two pages names it once.
- With `--book`, `#` stands for both numbers and their hyphen, and each page is checked on its own.
- A spread counts as a rescan if its second number could count the next shot of its first page:
  `p1-2` beside `p1`, or `p2-3` beside `p2-2`. Padding makes no difference.
- Where most names have a hyphen and some other number after the page, a number that comes next to
  one of those is a take or a counter, and makes no spread: `p1-1 p1-2 p2-1`.
- Among names that are the same but for their page or pair, none is a spread if over half are pairs
  that overlap a neighbor with the same padding. A repeated pair counts once. The same then goes for
  their marked rescans, and for names that add to their ending and are under half as common.
  Where an unlabeled number beside the page changes, as a minute does, over half the pairs under all
  its values have to be like that, for the sake of rule 3.
- With no label, a pair is tried as the page if most names that begin like it are single pages, or
  such pairs that overlap no neighbor. So `1-1 1-2 1-3` and `000-1 001-2 002-3` have no spread.
  Spreads that keep up with a counter are the pages, on whichever side of them it is.
- A spread and the single pages that are named like it have their page in the same place.
- A pair that's the same in all such names is unplaced just as one number is: `map_1914-1915`, or
  `fm_i-ii` with no other front matter.
- Like one page, one spread starts no run by being in another style, or shot again under a counter.
- In a run of leaves, a spread is like any other name with no side: unplaced, or else two fronts.
  An unplaced pair fills no gap.
- `iv-v` is the back of leaf iv if there are names like `iv-r` or `iii-v`.

## Other rules, with `--book`
- The description is read before the list, and just its first bad line is told. Blank lines count
  toward that line's number. Its names are compared byte for byte, so it needn't be UTF-8.
- A line is an extra if just `extra` comes before its first colon. Otherwise its pattern runs to its
  last colon. `extra` and `lacks` are in lower case, and an extra has to have a name.
- Leading zeros count toward a number's 18 digits. The ranges after `lacks` may overlap, and be in
  any order.
- `#` matches only at the place in the name where the page was read, so `ch#` doesn't fit `ch1_p1`.
  It leaves out a label or a side that's joined to a Roman numeral: `p#r` fits `pxiir`.
- Any file of a run can make a section fit it, even a rescan. An unplaced file can't.
- A run that several sections fit gets no line of its own, but each of those sections does.
- A page that's outside the book and has only a rescan gets both doubts.
- An extra that was read as part of a run stays in it, and counts as there. One that the description
  gives twice is missing only once.
- Missing extras, and the lines that quote a section, come last under their headings, in the
  description's order. A run's doubts about the description come before its others.
