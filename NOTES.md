# Notes

## Open questions
- Does a page that's there only as a rescan count as present? It may be the page, or a second shot
  of its neighbor. It isn't called missing, but it's always a place to recheck.
- Is a run that starts after 1 short of pages? It may carry on from another run, or be a camera's
  counter. It isn't called a gap, but it's always a place to recheck.

## Rules that must always hold
1. A rescan never hides a gap, even if it makes the count come out right.
2. If a page between two scanned pages of a run has no file, I'm told. No page that has a file is
   called missing.
3. A section that starts its numbering over isn't reported as lost pages.
4. Every filename that I give lands in one run, or is shown as unplaced.
5. Each gap names the files on either side of it.
6. I get no report if strverscmp's answers contradict each other, and leading zeros never make or
   hide a gap.
7. I'm always warned that pages lost from the end of a run leave no gap.
