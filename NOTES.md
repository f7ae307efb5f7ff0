# Notes

## Open questions about the spec
- **Is a window "issued before" a fault that has the same time?** We say no, whatever the order of
  their lines. A window that's logged at the time of a fault was usually set off by that fault.
- **Which of two windows with the same time is the latest?** We take the one on the later line.
- **"A page counts as used at most once": in each window, or in the whole trace?** We say in each
  window. A page that's prefetched again and then faults again is used in both windows.
- **Who may see or change a run?** The spec names no accounts, so anyone who can reach the server
  may see, upload and delete any run.

## Rules that must always hold
1. A fault is credited to at most one window: the latest one in its file that covers its page and
   was issued before it. It's uncredited only if there's no such window.
2. No fault is lost or counted twice: credited plus uncredited faults equals the trace's faults.
3. A window's used plus wasted pages equals its length, and a page that faults again is used once.
4. I never see results for part of a trace, and the results that I've seen never change.
5. A trace that the server accepted is kept byte for byte and gets analyzed, even after a crash.
