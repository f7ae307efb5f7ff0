# Notes

## Open questions about the spec
There are none.

## Rules that must always hold
1. A fault is credited to at most one window: the latest one in its file that covers its page and
   was issued before it. It's uncredited only if there's no such window.
2. No fault is lost or counted twice: credited plus uncredited faults equals the trace's faults.
3. A window's used plus wasted pages equals its length, and a page that faults again is used once.
4. I never see results for part of a trace, and the results that I've seen never change.
5. A trace that the server accepted is kept byte for byte until it's deleted. Even after a crash, it
   gets analyzed, or I'm told why it can't be.
6. Deleting a run removes all of its rows, even after a crash, and none of another run's.
7. Paging through a run's files or a comparison's gives each matching file exactly once, in the order
   asked, with the figures on its own page.
8. A subtotal is the sum of the matching files. So the files' changes in any count add up to the
   subtotals' change, and with no search to the whole runs' change.
9. Unless I ask to ignore folders, every list goes by the files' full names, and `pair` changes
   nothing in its answer. A run's own pages and JSON never look at `pair`.
10. In a comparison, files with the same full name always share a row.
11. A list within README.md's limits never fails for being too much work.

## Other rules
- A page number is below 2^62, a window has 1 to 2^32 pages, a time is below 2^64 with no sign, and
  a file's name is UTF-8 of up to 4,096 bytes. Numbers are decimal.
- Files are told apart by their exact names, and numbered in byte order. Windows and faults are
  listed by time and then by line, 100 to a page.
- A carriage return alone isn't a line break, so a trace that's one comment and a final CR is refused.
- A window with the same time as a fault wasn't issued before it, whatever the order of their lines.
  Of two windows with the same time, the one on the later line is the latest.
- A page is used at most once in each window. One that's prefetched again and then faults again is
  used in both.
- Every fault on a page is credited, even if the page has faulted before. A window never expires.
- "Faults that no window covered" includes those whose only covering windows came too late.
- An unused window is one that served no fault. A rate with nothing to divide by is "n/a", or null.
- Every trace is analyzed in the background. One of up to 1 MiB never waits behind a larger one, and
  larger ones are analyzed one at a time.
- An analysis that fails, as on a full disk, is tried again until it works. One that panics or runs
  out of memory five times in one run of the server is `stopped`, and has to be uploaded again, even
  if uploads were using that memory. A waiting run's page doesn't say why it waits, but the log does.
- A refused or stopped run stays in the list, and its trace can be downloaded.
- A run's name has 1 to 255 characters, and needn't be unique. The form's default is the file's name.
- A comparison takes analyzed runs only, and shows each one's change from the oldest.
- Files that tie in a ranking go by name in ascending byte order, and "n/a" comes last, in either
  order. Rates and their changes rank by their JSON values, not as pages round them.
- In a comparison, a file that a run lacks counts as 0 there, or "n/a" for a rate. A change to or
  from "n/a" is "n/a".
- When folders are ignored, the search, its subtotals, the order of names and ties all go by base
  names.
- On a page, a new search, figure or order, or a change to "Ignore folders", starts again from the
  first file. An order that I chose is kept when I choose another figure, and otherwise that figure
  gets its default order.
- A search's spaces count, even at its ends. An empty `sort` or `order` means the default.
- A run can be deleted from its page, and its id isn't used again. Its data may stay in the store's
  files for a day.
- An upload that repeats an idempotency key gets the first one's run, for as long as that run
  exists, on either route and even if the disk is full. If its name or its trace is different, it
  gets 409.
- All traces together may take 64 GiB, in up to 100,000 runs. That doesn't count their results,
  which can take three times as much disk again.
