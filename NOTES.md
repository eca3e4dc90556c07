# Notes

## Rules that must always hold
1. A hyphen is removed only when the book or my word list has the joined spelling. Any hyphen that
   they don't settle is in the list of doubts.
2. Nothing that the volunteers typed is lost, doubled or reordered. Only running headings, lines at
   the foot and catchwords are left out.
3. I can trace every word to its page and line, and see where every page began.
4. A catchword that doesn't match is reported as a possible missing page, and nothing is joined
   across that gap.
5. My transcriptions and my word list are never changed.
