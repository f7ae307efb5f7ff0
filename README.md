# Readahead Trace Viewer

An HTTP service that shows whether prefetching fetched what programs later read. Upload a trace of
page faults and readahead windows. It's analyzed in the background, and the pages then show each
file's windows, the faults that each one served, the faults that none covered and the pages that
were wasted. Check two or more runs in the list to compare them.

**Nobody signs in.** Anyone who can reach the server can see, upload and delete runs.

## Running it

    stet build
    tmp/main

It serves http://127.0.0.1:8080, where there's a form to upload a trace. `HOST` and `PORT` change the
address, `HOSTS` lists the names that it answers to, and `DATA` is its folder (data/ by default).

From a script:

    curl --data-binary @sample.trace '127.0.0.1:8080/api/runs?name=baseline'
    curl 127.0.0.1:8080/api/runs/1

The first answers with the run's `id`. Send an `idempotency-key` header to make it safe to retry. The
second has the run's `status`: `waiting`, `analyzed` (with `totals`), `refused` (with `bad_line`) or
`stopped`.

## Traces

    # TIME FILE window FIRST_PAGE LENGTH
    10.000100 /data/orders.db window 0 8
    # TIME FILE fault PAGE
    10.000250 /data/orders.db fault 1

Lines may be in any order, and blank lines and `#` comments are skipped. A time is in any one unit,
with up to 9 decimal places. A file's name may have spaces. One bad line refuses the whole trace, and
the run's page says which line and why.

A fault is **credited** to the latest window in its file that covers its page and has an earlier
time. A window's page is **used** if a fault on it was credited to that window, and is otherwise
**wasted**. The **hit rate** is the share of faults that were credited, and the **use rate** is the
share of prefetched pages that were used.

A trace may have 64 MiB. A typical one of that size, with 1.3 million lines, takes about 5 s and
400 MB of memory, and one that names 4 million files takes about 25 s and 1.5 GB. So for traces that
large, give the server 4 GB.

## What's proved, and what isn't

Proved, for any faults and windows that have been read from a trace (src/analysis.stet and
src/totals.stet):
- Each fault is listed exactly once, under one window or as uncredited. Its window covers its page
  and was issued before it, and no later window could have served it. It's uncredited only if no
  window could.
- A trace's credited and uncredited faults add up to its number of faults.
- A window's used pages are the different pages of the faults that it served, and its used and wasted
  pages add up to its length. A trace's totals of those pages are the sums over its windows.

Checked at run time, on every change to the data (src/state.stet):
- A run counts as analyzed only once it has as many saved files, windows and faults as its totals
  say. From then on its results can't change, until it's deleted.
- A run's id always means the same trace.

Only tested:
- Reading a trace's lines and sorting them into files, saving each result in the right place, the
  rates, the counts of windows, and all that the pages and the JSON show.
- That an accepted trace is kept and analyzed despite crashes, power failures and a full disk, with
  uploads and deletions at the same time, and at the largest size.
