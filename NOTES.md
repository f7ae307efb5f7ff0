# Notes

## Open questions about the spec
There are none.

## Rules that must always hold
1. A fault is credited to at most one window: the latest one in its file that covers its page and
   was issued before it. It's uncredited only if there's no such window.
2. No fault is lost or counted twice: credited plus uncredited faults equals the trace's faults.
3. A window's used plus wasted pages equals its length, and a page is used at most once in each
   window. One that's prefetched again and then faults again is used in both.
4. I never see results for part of a trace, and the results that I've seen never change.
5. A trace that the server accepted is kept byte for byte until it's deleted. Even after a crash, it
   gets analyzed, or I'm told why it can't be.
6. Deleting a run removes all of its rows, even after a crash, and none of another run's.
7. Paging through a run's files or a comparison's gives each matching file exactly once, in the order
   asked, with the figures on its own page.
8. A subtotal is the sum of the matching files. So the files' changes in any count add up to the
   subtotals' change, and with no search to the whole runs' change.
9. Files with the same full name always share a row of a comparison. Every list goes by full names,
   unless it's a comparison that I ask to ignore folders.
10. A list within README.md's limits never fails for being too much work.

## Other rules
Traces:
- A page number is below 2^62, a window has 1 to 2^32 pages, a time is below 2^64 with no sign, and
  a file's name is UTF-8 of up to 4,096 bytes. Numbers are decimal.
- A carriage return alone isn't a line break, so a trace that's one comment and a final CR is refused.
- Of two windows with the same time, the one on the later line is the latest.
- A window never expires, and a fault is credited even if its page has faulted before.
- "Faults that no window covered" includes those whose only covering windows came too late.

Runs:
- A run's name has 1 to 255 characters, and needn't be unique. The form's default is the file's name.
- An upload that repeats an idempotency key gets the first one's run, for as long as that run
  exists, on either route and even if the disk is full. If its name or its trace is different, it
  gets 409.
- A trace of up to 1 MiB never waits behind a larger one, and larger ones are analyzed one at a time.
- An analysis that fails, as on a full disk, is tried again until it works. One that panics or runs
  out of memory five times in one run of the server is `stopped`, and has to be uploaded again, even
  if uploads were using that memory. A waiting run's page doesn't say why it waits, but the log does.
- A refused or stopped run stays in the list, and its trace can be downloaded.
- A run can be deleted from its page, and its id isn't used again. Its data may stay in the store's
  files for a day.
- All traces together may take 64 GiB, in up to 100,000 runs. That doesn't count their results,
  which can take three times as much disk again.

Figures and lists:
- An unused window is one that served no fault.
- A rate with nothing to divide by is "n/a", or null, and so is a change to or from such a rate. In a
  comparison, a file that a run lacks counts there as one with no faults or windows.
- A comparison's page shows how each run's totals changed from the oldest run's.
- Names go in byte order. In a ranking of either order, files that tie go by ascending name, and
  "n/a" still comes last. Rates and their changes rank by their JSON values, not as pages round them.
- A search's spaces count, even at its ends. An empty `sort` or `order` means the default, and a
  run's own pages and JSON never look at `pair`.
- On a page, a new search, figure or order, or a change to "Ignore folders", starts again from the
  first file. An order that I chose is kept when I choose another figure, and otherwise that figure
  gets its default order.
- Windows and faults are listed 100 to a page.
