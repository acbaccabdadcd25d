# Notes

## Open questions
There are none.

## Rules that must always hold
1. A rescan never hides a gap, even if it makes the count come out right.
2. If a page between two scanned pages of a run has no file, I'm told. In a checked run that goes
   instead for each page that the book has, and a page that it doesn't have is never called missing.
   No page that has a file in a run is called missing from it, and that includes both pages of a
   spread.
3. A section that starts its numbering over isn't reported as lost pages. A whole book gets no gap
   and no doubt even if it starts over before an unbroken counter, or within one value of a number
   before the page, as given below.
4. Every filename that I give lands in one run, or is shown as unplaced.
5. Each gap in a run names the files on either side of it, or the nearest one if it's at an end of a
   checked run.
6. I get no report if strverscmp's answers contradict each other, and leading zeros never make or
   hide a gap.
7. I'm warned that pages lost from the end of a run leave no gap, for every run that isn't checked.
8. A skip in another number, of a kind given below, never exits with 0, and its line names the files
   on either side, or just the first file if the number starts late.
9. With a description, exit 0 means that every page the book has, first and last included, has an
   original, and every extra is there.

## Other rules
README.md's limits are the known cases where these go wrong. A needless look costs less than a lost
page, so the false alarms among them aren't let through.

The thresholds have the same names as in src/shares.stet. *Most* is over half, and *nearly all* is
over three quarters. One count *far outnumbers* another if it's at least three times as large.

### The list and the report
- The list's own order doesn't matter. Blank lines and spaces around a name are ignored. A list
  that's empty or has a zero byte is refused.
- A name whose extension isn't an image's, a hidden file and a line of over 4,096 bytes are
  unplaced. A name with no extension is taken for an image.
- A run that starts after 1 is doubtful, and not missing. So is the back of a run's last leaf.
- Leading zeros are only blamed for the order of names in one run that are the same up to the page,
  so those in a chapter's number or a counter get no warning.
- Bytes that aren't UTF-8, and control characters, are printed as U+FFFD.

### Which number is the page
- The page number is in the last part of the path, and has a value of at most 18 digits.
- A number *counts upward* if most of its steps rise by 1 to 3 or turn a leaf, or if it's Roman and
  nearly all its values are different.
- A *counter* is a number that's different in nearly all of three or more originals. Another number
  *keeps up* with it by rising at over a third of the shots.
- Of several numbers, the page is one that follows a label such as `p` or `fol`, unless another's
  values far outnumber its own and it keeps up with no counter. Otherwise it's the last that counts
  upward across the unmarked files, or else the one that varies most. A number after `ch`, `vol`,
  `letter`, `item` or the like is passed over if a later one varies.
- A number that's followed by `r` in some names and `v` in others counts as labeled.
- An unbroken number after an unlabeled one counts its shots, and isn't the page, if it starts no
  lower and has more values, while nearly all those shots could be of different pages.
- A number after `take`, `v`, `vol`, `part`, `ch` or the like isn't the page if an earlier one
  counts upward and has at least as many values. If a word runs into that one (`map3`), its values
  have to far outnumber the later one's. It can't be a section's or a counter's.
- Where an unbroken counter follows a number that counts upward and starts over at 1, that number
  counts as labeled, though a real label comes first. Marked rescans may have some of the counter's
  values. In the counter's order, the number has to rise by 1 to 3, or turn a leaf, in at least half
  the steps that don't end at 1. It starts over where it falls to 1, or is 1 just after Roman pages
  or differently named ones. Across different names it has to rise in most of the steps where it
  doesn't start over. Further shots such as `1_07 (2)` can't show this by themselves.
- An unlabeled number or pair that's the same in all such names (`map_1890`, `map_1914-1915`) is
  unplaced. So are Roman numerals that never vary (`fm_i-ii` by itself), or are all single letters
  (`appendix_c`).
- Zeros just before a Roman numeral are its padding, if names like it have another numeral, and one
  of them has several letters. From xl up, the other has to be within ten, so `000c` is an insert.
  `000v` is the back of leaf 0 beside `000` or `000r`, or among sides if no other numeral is padded.
- A Roman numeral may be joined to its label. `foli` is `fol` and i, unless names like it have `fo`
  and a numeral from xl to xlix.

### Where a run starts over
- Names with different words before the page number are in different runs.
- Where a number before the page changes (a chapter, a date, a counter), the run goes on if the page
  number rises, and a new one starts if it doesn't. It also goes on past one earlier page, other
  than page 1, if the next is just where it left off.
- If two or more such sections begin at 0 or 1, each is its own run, unless as many begin just where
  the one before them ended. Sections that all have just one page or leaf start over like that only
  if a word such as `letter` names them, or if each is a folder and some have both sides. Otherwise
  they're a counter's shots.
- One value of an unlabeled number before the page, such as a minute, ends one run and begins the
  next if the fit is exact: its higher pages begin just after the last of the value before, its
  lower ones run unbroken from 1, and the value after begins just after those. That value may be
  shared in turn. Any labeled numbers, such as `vol2`, have to stay the same. Once a value is
  shared, any other in such names that begins just where the one before it ended carries on its run.
- Names that differ only in *style*, which is their padding, punctuation, ending or format, are a
  separate run if they cover most numbers from 1 to their last, and at least half of those are
  already taken. So are names whose page falls back while a counter or a date after it goes on. So a
  later take that most pages have is a run with gaps of its own, with or without `p`. Otherwise such
  names join the run.
- Where the pages start after 1, such names are also a separate run if they cover most numbers from
  that first page to their last. But they still join if they have at most nine pages and at most
  half as many files as the run. With a longer ending, they join if they have at most nine pages and
  fewer files than the run, or if they go on past its last page. So do later takes, however many
  pages they have.
- One page or one spread starts no run by being in another style, or shot again under a counter.
- A number with no leading zeros goes with the padding that came nearest to it, so `100` follows
  `99` sooner than `012`. In a tie it goes with the wider.

### Volumes and short items
- Where volumes are named after an unlabeled page (`007_vol3`), and there are over two to a page on
  average, each is a run of its own, however much it lost. That's unless some name in the set has a
  different form before the volume's number. A skipped volume is then doubtful even if it's Roman,
  and so is a first one above 1, though the batch may be whole.
- A labeled number is also the page after many short items, as in `deed9_p2`: at least half of them
  have two or more pages, the items far outnumber those pages, and most begin at 0 or 1. A skip in
  the item's number is then doubtful, if it counts upward after any word.
- Where the items far outnumber even the longest one's pages, each is its own run, and any skip is
  doubtful. So is a first item above 1. So is an item that lacks a file which most have, up to the
  last that has it, unless its own run already tells of that page. The batch may be whole, and these
  are doubtful all the same. None of this applies after `letter`, `ch` or the like.

### Rescans
- `rescan`, `re-scan`, `redo`, `retake`, `reshoot`, `copy`, `dup` and the like *mark* a rescan,
  anywhere in the path, and may end with `s`. `copies` marks nothing, since it may name a section.
  If the name ends with such a word and one digit, and has another number, the digit counts
  attempts, so `ms7_rescan_5` isn't page 5.
- If names that all have such a word cover more pages than the batch has originals, their commonest
  one is part of the title (`copy_book/`). It's then an ordinary word in every name, as many times
  as the title has it. Other rescan words still mark rescans.
- A marked rescan that matches no run is unplaced. One with a counter of its own goes to a run whose
  pages span its number, or else come nearest. Of several, it goes to the last that was begun before
  it.

These count as rescans too, and are found in this order:
- Beside `p5`, `p5-2` and `p5 (2)` are further shots, and not a second section or an original. A
  longer number (`p5_0012`) is one only if plain names are at least as common.
- Names in another style that join a run stand in where they fill a hole in it, if at least half of
  them repeat its pages, or their last does. If their last three do, so do those that come before
  its start. Neither applies in a run that falls back or changes style more than seven times, as
  times of day do.
- Where `take2` or a later take is a run of its own, its pages after the last first take are late
  takes. Those of `v2` aren't.
- A spread is a possible shot if its second number could count the next shot of its first page:
  `p1-2` beside `p1`, or `p2-3` beside `p2-2`. Padding makes no difference.
- Where each side has its own number, one that follows its like (`3r 4r`) is out of turn.
- A name has an odd ending if it ends unlike the rest of its run (`p12b`, `p12-2`, `p12_plate`). So
  has `p12_v2`, where most end with `v1`, `take1`, `shot1` or a bare 1. An ending is let off if it's
  over half as common as the usual one, shares no page with it and doesn't just add a word to it
  (`1_left 2_right`).

### Sides
- `r`, `recto`, `a`, `f` and `front` after the number mean a front, and `v`, `verso`, `b` and `back`
  a back. A run counts leaves if most numbers have a side, or if only backs are marked and two say
  `v` or `verso`. It counts pages if each side has its own number (`1r 2v 3r 4v`).
- `12_v2` is a version, unless other names end like `12_r2`. The `V` in `part_V` is no side.
- `iv` is the back of leaf i if there are names like `ir`, unless its own section has none of those,
  and has pages like `iii`. `iv-v` is the back of leaf iv if there are names like `iv-r` or `iii-v`.
- In a run of leaves, a name with no side is the front if no fronts are marked, and else unplaced.
  So a spread there is two fronts, or else is unplaced and fills no gap.

### Spreads
- A spread is a name with no side, whose page number is followed directly by a hyphen and the next
  page's number. Both are digits, with any padding, or both are Roman.
- It's one file, in the run of the single pages that are named like it, and they all have their page
  in the same place. It stands for each of its pages wherever that page's file is named. A doubt
  about just its two pages names it once.
- Where most names have a hyphen and some other number after the page, a number that comes next to
  one of those is a take or a counter, and makes no spread: `p1-1 p1-2 p2-1`.
- With no label, a pair is tried as the page if most names that begin like it are single pages, or
  such pairs that overlap no neighbor. So `1-1 1-2 1-3` and `000-1 001-2 002-3` have no spread.
  Spreads that keep up with a counter are the pages, on whichever side of them it is, if nearly all
  those names have different numbers.
- Among names that are the same but for their page or pair, none is a spread if most are pairs that
  overlap a neighbor with the same padding. A repeated pair counts once. The same then goes for
  their marked rescans, and for names that add to their ending and are under half as common. Where
  an unlabeled number beside the page changes, as a minute does, most of the pairs under all its
  values have to be like that, for the sake of rule 3.

### Skips in another number
- In a run whose page is in digits and follows no label, even if it has sides, another number is
  watched if it starts no higher than the page, and rises by exactly 1 in most steps from one
  original to the next. A step is doubtful where it skips a value that no file of the run has in
  that place, unless the run has no file for some page in that step. A step gets one line, however
  many numbers skip.
- Where files that count as one page differ in a number after a page label, each skip in that number
  is doubtful: `deed7_p1 deed7_p3`. By rule 1 it stays so if the numbers between have only files
  with a rescan word or a longer ending, such as `deed7_p2_rescan` or `deed7_p2 (2)`.
- Runs that have the same words before the page are taken in the order of their sections' numbers.
  It's doubtful where a number after `ch`, `vol`, `letter` or the like skips from one to the next,
  and every other number before the page stays the same. That number may follow the page, as in
  `p1_vol3`. The line names the earlier run's last file, and the later run's first.
- A run's skips come after its other doubts. A skip between two runs goes with the earlier.

### With `--book`
- The description is read before the list. It's refused if it has no section, or has a bad line, and
  just the first of those is named. Blank lines count toward that line's number, and are otherwise
  ignored, as are spaces around a line's parts. Its names are compared byte for byte, so it needn't
  be UTF-8.
- A line is an extra if just `extra` comes before its first colon. Otherwise its pattern runs to its
  last colon, and has exactly one `#`. `extra` and `lacks` are in lower case, and an extra has to
  have a name.
- A range is one number, or two that don't fall. A line's numbers are all Roman, in either case, or
  all have at most 18 digits, counting their zeros. They count whole leaves where the run does. The
  ranges after `lacks` have to be inside the section's, but may overlap and be in any order.
- The description has no say in how the runs are read. A section only fits a run that has its kind
  of numerals. Any file of a run can make it fit, even a rescan, but an unplaced file can't.
- `#` matches only at the place in the name where the page was read, so `ch#` doesn't fit `ch1_p1`.
  It takes in the zeros, and a spread's two numbers with their hyphen. It leaves out a label or a
  side that's joined to a Roman numeral: `p#r` fits `pxiir`. `*` may match no text.
- A checked run gets a line for each stretch of missing pages, and each page of a spread is checked
  on its own. It gets no doubt about a late start or its last leaf's back, but its other doubts
  stay, so a page that's outside the book and has only a rescan gets both. Its line under Runs ends
  with `checked against the book`.
- A run that several sections fit gets no line of its own, but each of those sections does.
- An unplaced extra is shown as `expected as an extra`, and doesn't cause exit 1. One that was read
  as part of a run stays in it, and counts as there. One that isn't in the list is missing, and
  counts as one gap, however often the description gives it.
- Missing extras, and the lines that quote a section, come last under their headings, in the
  description's order. A run's doubts about the description come before its others.
