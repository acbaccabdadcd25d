# Reviews

## 2027-01-06, at a136346
I read the code, and ran the built program on about 120 lists made by hand, some with `--book`, and
on 12,000 made-up books in 36 naming schemes, with losses, rescans and spreads. 20,000 lists of
scrambled names gave no panic. 10,000 names took at most 8 seconds, even with 2,499 described
sections. Byte order marks, CRLF, bytes that aren't UTF-8, 18-digit pages, a full disk and the
program's own report as input were all handled.

Each list below is in bash's notation. Run it as `printf '%s\n' LIST | tmp/main`.

### Bugs, worst first
1. **Three volumes that are named after the page hide a lost leaf.**
   - List: `{001..100}_vol{1,2}.tif {001..049}_vol3.tif {052..100}_vol3.tif`
   - Right: 3 runs, pages 50 to 51 missing between `049_vol3.tif` and `052_vol3.tif`, and exit 1. A
     number after `vol` isn't the page. The same loss is found in a set of two volumes.
   - Seen: 100 runs such as "pages 1 to 3 in 3 files, from 001_vol1.tif to 001_vol3.tif", no gap, no
     doubt, and **exit 0**.
   - Likewise, the whole set `{001..080}_vol1.tif {001..060}_vol2.tif {001..100}_vol3.tif` gets 20
     false gaps, though SPEC.md says that starting over isn't a loss. Names like `001_part_III.tif`
     go wrong in both ways too.
2. **A page lost from an item is passed, though it's labeled `p`, if the other items have two.**
   - List: `deed{1..8}_p{1,2}.tif deed9_p{1,3}.tif`
   - Right: a gap or a doubt between `deed9_p1.tif` and `deed9_p3.tif`, and exit 1. With one deed
     fewer, page 2 is called missing. With deeds of one page it's doubtful, and README.md says that
     it's a deed's first or last pages that go unnoticed.
   - Seen: 2 runs of "pages 1 to 9", one of them "from deed1_p2.tif to deed9_p3.tif", no gap, no
     doubt, and **exit 0**.
3. **Plates in capital Roman numerals hide a page lost from front matter in small ones.**
   - List: `bk_{i,ii,iii,v,vi}.tif bk_{I,II,III,IV,V,VI,VII,VIII}.tif`
   - Right: page iv is missing between `bk_iii.tif` and `bk_v.tif`, or at least doubtful, and exit 1.
     Whether the capitals are another section or rescans, they mustn't fill the gap. Sections that
     differ only in the case of a prefix (`A_1`, `a_1`) are told apart.
   - Seen: 1 run, "pages i to viii in 13 files", five pages scanned more than once, and **exit 0**.
4. **Pages of spreads are called missing if two volumes pair their pages differently.**
   - List: `001_vol1.tif`, then `002-003_vol1.tif` and so on to `040-041_vol1.tif`, and
     `001-002_vol2.tif` and so on to `099-100_vol2.tif`.
   - Right: 2 whole runs and exit 0, as with `vol1_` in front. Neither page of a spread may be called
     missing (rule 11). README.md excuses spreads that mostly overlap, but no two in a volume do.
   - Seen: 1 run, 29 gaps such as "page 43, between 041-042_vol2.tif and 043-044_vol2.tif", and
     `001_vol1.tif` unplaced.

### For the owner to decide
These follow from README.md or NOTES.md, but could let a book go back with pages lost. Each exited
with 0.
- `p001.tif p001-002.tif p{003..020}.tif p{007,011}-002.tif`: a second shot that's padded like the
  page passes for a spread, and hides page 2, though other second shots are named the same way. That
  goes against rule 1, and README.md's line on `p1-2` doesn't give this exception.
- `p{001..100}_vol1.tif p{001..020}_vol2.tif p{081..100}_vol2.tif`: volume 2 lost 60 pages, and the
  rest are read as repeats of volume 1. README.md gives this limit for a counter, and not for `vol`.
- `{1,2,4,5}.tif 3.jpg`: another format fills the hole, even with `#: 1-5` and `extra: 3.jpg`, which
  says that it's no page.
- These others from README.md: `p1-02 p2-03 p4-05`, `ch1_p1 ch1_p2 ch2_p3`, `{1..30} 003 004`,
  `1_1 2_2 4_3`, `1_p1 1_p2 2_p1 2_p2 2_p3 3_p3`, `vol1_ch2_p{1..9} vol3_ch1_p{1..9}`, `f1 f2 f3`
  with `f#: 1-3`, and `01_1 02_2 06_4 07_5` with `lacks 3`, which the last ticket settled.

These whole books get false alarms:
- `p{001..019}.tif pp020-021.tif p{022..030}.tif`: pages 20 to 21 are called missing, since `pp`
  starts another run. The ticket says that neither page of a spread is called missing, and rule 11
  narrows that to "from its run".
- `issue{1,2,3-4,5}_p{1..8}.tif`: pages "may be missing" between issues 2 and 5.
- 300 pages with a random hex id in each name get 147 gaps if it comes first (`dc5c7986_p001.tif`).
  If it comes last, most are taken for rescans.
