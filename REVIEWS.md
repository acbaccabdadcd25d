# Reviews
Of the bugs below, the first review's 3, and the second's 3, 5, 6 and 7, are still open. The rest
are mended. So are the padded second shot and `p1-02 p2-03 p4-05`, among the limits.

## 2027-01-06, at a136346
I read the code, and ran the built program on about 120 lists made by hand, some with `--book`, and
on 12,000 made-up books in 36 naming schemes, with losses, rescans and spreads. 20,000 lists of
scrambled names gave no panic. 10,000 names took at most 8 seconds, even with 2,499 described
sections. Byte order marks, CRLF, bytes that aren't UTF-8, 18-digit pages, a full disk and the
program's own report as input were all handled.

Each list below is in bash's notation. Run it as `printf '%s\n' LIST | tmp/main`.

### Bugs, worst first
1. **Three volumes that are named after the page hide a lost leaf.**
   - List: `{001..100}_vol{1,2}.tif {001..049}_vol3.tif {052..100}_vol3.tif`
   - Right: 3 runs, pages 50 to 51 missing between `049_vol3.tif` and `052_vol3.tif`, and exit 1. A
     number after `vol` isn't the page. The same loss is found in a set of two volumes.
   - Seen: 100 runs such as "pages 1 to 3 in 3 files, from 001_vol1.tif to 001_vol3.tif", no gap, no
     doubt, and **exit 0**.
   - Likewise, the whole set `{001..080}_vol1.tif {001..060}_vol2.tif {001..100}_vol3.tif` gets 20
     false gaps, though SPEC.md says that starting over isn't a loss. Names like `001_part_III.tif`
     go wrong in both ways too.
2. **A page lost from an item is passed, though it's labeled `p`, if the other items have two.**
   - List: `deed{1..8}_p{1,2}.tif deed9_p{1,3}.tif`
   - Right: a gap or a doubt between `deed9_p1.tif` and `deed9_p3.tif`, and exit 1. With one deed
     fewer, page 2 is called missing. With deeds of one page it's doubtful, and README.md says that
     it's a deed's first or last pages that go unnoticed.
   - Seen: 2 runs of "pages 1 to 9", one of them "from deed1_p2.tif to deed9_p3.tif", no gap, no
     doubt, and **exit 0**.
3. **Plates in capital Roman numerals hide a page lost from front matter in small ones.**
   - List: `bk_{i,ii,iii,v,vi}.tif bk_{I,II,III,IV,V,VI,VII,VIII}.tif`
   - Right: page iv is missing between `bk_iii.tif` and `bk_v.tif`, or at least doubtful, and exit 1.
     Whether the capitals are another section or rescans, they mustn't fill the gap. Sections that
     differ only in the case of a prefix (`A_1`, `a_1`) are told apart.
   - Seen: 1 run, "pages i to viii in 13 files", five pages scanned more than once, and **exit 0**.
4. **Pages of spreads are called missing if two volumes pair their pages differently.**
   - List: `001_vol1.tif`, then `002-003_vol1.tif` and so on to `040-041_vol1.tif`, and
     `001-002_vol2.tif` and so on to `099-100_vol2.tif`.
   - Right: 2 whole runs and exit 0, as with `vol1_` in front. Neither page of a spread may be called
     missing (rule 11). README.md excuses spreads that mostly overlap, but no two in a volume do.
   - Seen: 1 run, 29 gaps such as "page 43, between 041-042_vol2.tif and 043-044_vol2.tif", and
     `001_vol1.tif` unplaced.

### For the owner to decide
These follow from README.md or NOTES.md, but could let a book go back with pages lost. Each exited
with 0.
- `p001.tif p001-002.tif p{003..020}.tif p{007,011}-002.tif`: a second shot that's padded like the
  page passes for a spread, and hides page 2, though other second shots are named the same way. That
  goes against rule 1, and README.md's line on `p1-2` doesn't give this exception.
- `p{001..100}_vol1.tif p{001..020}_vol2.tif p{081..100}_vol2.tif`: volume 2 lost 60 pages, and the
  rest are read as repeats of volume 1. README.md gives this limit for a counter, and not for `vol`.
- `{1,2,4,5}.tif 3.jpg`: another format fills the hole, even with `#: 1-5` and `extra: 3.jpg`, which
  says that it's no page.
- These others from README.md: `p1-02 p2-03 p4-05`, `ch1_p1 ch1_p2 ch2_p3`, `{1..30} 003 004`,
  `1_1 2_2 4_3`, `1_p1 1_p2 2_p1 2_p2 2_p3 3_p3`, `vol1_ch2_p{1..9} vol3_ch1_p{1..9}`, `f1 f2 f3`
  with `f#: 1-3`, and `01_1 02_2 06_4 07_5` with `lacks 3`, which the last ticket settled.

These whole books get false alarms:
- `p{001..019}.tif pp020-021.tif p{022..030}.tif`: pages 20 to 21 are called missing, since `pp`
  starts another run. The ticket says that neither page of a spread is called missing, and rule 11
  narrows that to "from its run".
- `issue{1,2,3-4,5}_p{1..8}.tif`: pages "may be missing" between issues 2 and 5.
- 300 pages with a random hex id in each name get 147 gaps if it comes first (`dc5c7986_p001.tif`).
  If it comes last, most are taken for rescans.

## 2027-01-06, a second review, at b73791e
I read the code, and ran the built program on about 200 more lists made by hand, where the first
review didn't look: takes, folders, thumbnails, words after the page or the side, other spellings of
sides, dates, and odd descriptions. Links, pipes, a folder as the list, a list cut short, UTF-16 and
closed streams were all handled, and nothing panicked. 30,000 short names took 33 seconds, and 5,000
runs took 5. The lists are written and run as above.

### Bugs, worst first
1. **One more take of a page hides a lost leaf elsewhere.**
   - List: `{001..049}_take{1,2}.tif {052..100}_take{1,2}.tif 007_take3.tif`
   - Right: pages 50 to 51 missing, and exit 1, as without `007_take3.tif`. SPEC.md says that a
     rescan must never hide a gap.
   - Seen: 98 runs such as "pages 1 to 2 in 2 files, from 001_take1.tif to 001_take2.tif", no gap, no
     doubt, and **exit 0**. Likewise with `_v1`, `_v2` and `_v3`, or if only half the pages were
     retaken, twice each.
2. **Letters of one leaf, each in its own folder, fill each other's gaps.**
   - List: `letter{1,2,4,5}/f1{r,v}.tif letter3/f1v.tif`
   - Right: the front of letter 3 is missing or doubtful, and exit 1. It's missing with `_` in place
     of `/`, and doubtful once letter 5 has a second leaf.
   - Seen: 1 run, "leaf 1 in 9 files", the letters listed as repeats of each other, and **exit 0**.
   - With all of letter 3 lost it exits with 0 too, though a skip after `letter` never may (rule 8).
     So does `letter{1,2,3,5,6}/p1.tif`.
3. **Half the backs can be lost unnoticed, if fronts are unmarked and a word follows the side.**
   - List: `f{001..100}_600dpi.tif f{001..050}v_600dpi.tif`
   - Right: the backs of leaves 51 to 99 missing, the last doubtful, and exit 1, as without
     `_600dpi`. By NOTES.md a run counts leaves "if only backs are marked and two say `v` or `verso`".
   - Seen: "pages 1 to 100 in 150 files", each back a repeat of its front, and **exit 0**, even with
     the description `f#: 1-100`. Names like `f001_verso_master.tif` exit with 0 too.
4. **Thumbnails hide a lost leaf in a volume that doesn't begin at page 1.**
   - List: `p{301..349}.tif p{352..400}.tif p{301..400}_thumb.jpg`, described as `p#.tif: 301-400`
   - Right: pages 350 to 351 missing or doubtful, and exit 1, since a thumbnail is no original (rule
     10). The same loss is found in pages 1 to 100. NOTES.md lets the two styles share a run, but
     README.md only excuses one file in another format, or a section that lost half its pages or its
     opening.
   - Seen: 1 run "from p301_thumb.jpg to p400_thumb.jpg, checked against the book", and **exit 0**.
     Likewise with `_again.tif` in place of `_thumb.jpg`.
5. **A second take passes for the original in a run of leaves.**
   - List: `f{1,3}{r,v}_1.tif f2r_2.tif f2v_1.tif`
   - Right: leaf 2 front is doubtful, and exit 1. NOTES.md makes a later take a rescan where most
     names end with a bare 1. It's doubtful with `_take1` and `_take2`, or with pages (`p10_2`).
   - Seen: no doubt, and **exit 0**.
6. **A fourth shot of one page makes a false run, if the pages have no label.**
   - List: `scan_{001..100}.tif "scan_007 ("{2,3,4}").tif"`
   - Right: 1 run, page 7 scanned more than once, and exit 0, as with `p` in place of `scan_`.
     NOTES.md says that such names are "always further shots, and never a second section".
   - Seen: a second run of "pages 2 to 4", "page 1 may be missing before scan_007 (2).tif", and exit 1.
7. **The word "a" or "b" anywhere after the page is taken for a side, so whole books are held back.**
   - List: `p{001..020}_appendix_a.tif p{001..012}_appendix_b.tif`
   - Right: 2 whole runs and exit 0, as with `_g` and `_h`. Starting over isn't a loss (rule 3).
   - Seen: 1 run of leaves, with 7 gaps such as "leaf 13 back", and exit 1.
   - Likewise, `p{001..100}_A_Tale.tif` gets "only one side of each leaf is here", even with
     `p#: 1-100`.

### For the owner to decide
These could let a book go back with pages lost. Each exited with 0.
- `p{001..030}.tif p{091..100}.tif p{001..100}.jpg`: 60 masters are lost, and their JPEG copies, or
  even thumbnails, stand in. README.md gives this limit only for a *short* section.
- `p{1..9}_take01.tif p10_take02.tif p11_take01.tif`: page 10 has only a second take. That's
  doubtful with `take1`, but not with `take01` or `take1_600dpi`.
- `p{001..049}.tif p{050,051}\*.tif p{052..100}.tif`: inserts that are marked by a star or a prime
  (`p050'`) fill a hole, where `p050b` is doubtful.
- `recto/{001..020}.tif verso/{001..018}.tif`: a side in the folder's name, or before the number,
  makes a run of its own, so the two lost backs get only the usual warning about ends.

These whole books get false alarms:
- `p{001..020}_{L,R}.tif`: `R` is read as recto, so "only one side of each leaf is here".
- `scans/p{1..20}.tif rescans/p{3,7}.tif`: each rescan "matches no run".
- `p{1..20}_intro.tif p{21..100}_text.tif`: pages 1 to 20 "may be a rescan or an insert".

Also:
- A short list whose names are parted by carriage returns or spaces is read as one file, the last
  one's page, with no advice to put each on its own line. If that's page 1, it exits with 0.
- Long paths are far slower than README.md's times: 5,000 names of about 240 bytes took 24 seconds.
