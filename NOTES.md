# Notes

## Open questions about the spec
- **Is a window "issued before" a fault that has the same time?** We say no, whatever the order of
  their lines. A window that's logged at the time of a fault was usually set off by that fault.
- **Which of two windows with the same time is the latest?** We take the one on the later line.
- **"A page counts as used at most once": in each window, or in the whole trace?** We say in each
  window. A page that's prefetched again and then faults again is used in both windows.
- **What does a trace look like?** The spec gives a line's parts but not its syntax, so README.md
  defines one. A tracer's own output has to be converted to it.
- **May a file's name have spaces?** We say yes. But then two lines that have lost the break between
  them, as in `1 a window 0 42 a fault 0`, are read as one fault in a file with an odd name. So is a
  line with a comment at its end, if that ends like a fault. Requiring quotes around such names
  would catch both, but would refuse traces that are accepted today.
- **Should a run's page say why it's still waiting?** While the disk is full it says "being
  analyzed", and only the log has the reason.
- **Should a run be stopped for memory that uploads were using?** Today it can be, if they crowd it
  out five times. Otherwise a trace that's really too large would be tried for as long as the server
  is busy.
- **Who may see or change a run?** The spec names no accounts, so anyone who can reach the server
  may see, upload and delete any run.

## Rules that must always hold
1. A fault is credited to at most one window: the latest one in its file that covers its page and
   was issued before it. It's uncredited only if there's no such window.
2. No fault is lost or counted twice: credited plus uncredited faults equals the trace's faults.
3. A window's used plus wasted pages equals its length, and a page that faults again is used once.
4. I never see results for part of a trace, and the results that I've seen never change.
5. A trace that the server accepted is kept byte for byte until it's deleted. Even after a crash, it
   gets analyzed, or I'm told why it can't be.
6. Deleting a run removes all of its rows, even after a crash, and none of another run's.

## Other rules
- A page number is below 2^62, a window has 1 to 2^32 pages, a time is below 2^64 with no sign, and
  a file's name is UTF-8 of up to 4,096 bytes. Numbers are decimal.
- Files are told apart by their exact names, and listed in byte order. Windows and faults are listed
  by time and then by line, 100 to a page.
- Every fault on a page is credited, even if the page has faulted before. A window never expires.
- "Faults that no window covered" includes those whose only covering windows came too late.
- An unused window is one that served no fault. A rate with nothing to divide by is "n/a", or null.
- Every trace is analyzed in the background. One of up to 1 MiB never waits behind a larger one, and
  larger ones are analyzed one at a time.
- An analysis that fails, as on a full disk, is tried again until it works. One that panics or runs
  out of memory five times in one run of the server is `stopped`, and has to be uploaded again.
- A refused or stopped run stays in the list, and its trace can be downloaded.
- A run's name has 1 to 255 characters, and needn't be unique. The form's default is the file's name.
- A comparison takes analyzed runs only, and shows each one's change from the oldest.
- A run can be deleted from its page, and its id isn't used again. Its data may stay in the store's
  files for a day.
- An upload that repeats an idempotency key gets the first one's run, for as long as that run
  exists, on either route and even if the disk is full. If its name or its trace is different, it
  gets 409.
- All traces together may take 64 GiB, in up to 100,000 runs. That doesn't count their results,
  which can take three times as much disk again.
