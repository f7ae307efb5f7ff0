# Readahead Trace Viewer

An HTTP service that shows whether prefetching fetched what programs later read. Upload a trace of
page faults and readahead windows. It's analyzed in the background, and the pages then show each
file's windows, the faults that each one served, the faults that none covered and the pages that
were wasted. Check two or more runs in the list to compare them. A run's files and a
comparison's can be searched, and ranked by any figure. A comparison can ignore the files' folders.

**Nobody signs in.** Anyone who can reach the server can see, upload and delete runs.

## Running it

    stet build
    tmp/main

It serves http://127.0.0.1:8080, where there's a form to upload a trace. `HOST` and `PORT` change the
address, `HOSTS` lists the names that it answers to, and `DATA` is its folder (data/ by default).

From a script:

    curl --data-binary @sample.trace '127.0.0.1:8080/api/runs?name=baseline'
    curl 127.0.0.1:8080/api/runs/1

The first answers with the run's `id`. Send an `idempotency-key` header to make it safe to retry. The
second has the run's `status`: `waiting`, `analyzed` (with `totals`), `refused` (with `bad_line`) or
`stopped`.

**Use `--data-binary`, and not `-d`,** which drops the trace's line breaks. Most such traces are
refused, but a short one can become one valid line, and then has the wrong figures with no warning.

## Finding files

    curl '127.0.0.1:8080/api/runs/1/files?match=/data/&sort=wasted'
    curl '127.0.0.1:8080/api/compare?run=1&run=2&sort=hit_rate&order=asc'

These give 100 files at a time, and take the same choices as a run's page and a comparison's:
- `match` keeps the files whose name contains that exact text.
- `sort` is `name`, `hit_rate`, `faults`, `credited`, `uncredited`, `use_rate`, `prefetched`, `used`,
  `wasted`, `windows` or `unused_windows`. The default is `name` for a run, and `wasted` for a
  comparison, where a figure ranks by its change from the oldest run to the newest.
- `order` is `asc` or `desc`. The default is `asc` for names and `desc` for figures.
- `from` is the first row to give, counting from 1. A reply's `next` is the next page's, or null.

A run's reply is `{"matched", "subtotal", "files": [{"name", "number", "totals"}], "next"}`. `matched`
and `subtotal` cover all of the matching files, and `number` is the one in the file's address.

A comparison's is `{"runs": [{"id", "name", "subtotal"}], "matched", "files": [{"name", "totals",
"change"}], "next"}`. Runs are oldest first, and `totals` has an entry for each, which is null where
the file is absent. `change` is in the sorted figure, or in wasted pages if the sort is by name.

An unknown `sort` or `order`, or fewer than two runs, gets 400. An unknown run, or a `from` past the
end, gets 404, and a run that isn't analyzed gets 409.

**One request can search, rank or pair up to 1,000,000 files,** counted over the chosen runs, whether
they match or not. Past that the JSON gets 422, a run's page lists all of its files by name, and a
comparison's has just the totals. A run of any size can be listed by name. Comparing two runs of
100,000 files takes about 0.1 s, and a million files take about 0.5 s and 100 MB of memory, or over
5 s if their names have 4,000 bytes. An address can have 32 KB, which is room for over 3,000 runs.

All of the times here are for an idle server, and so is the aim that a list over two runs of 100,000
files comes within two seconds. On a busy server, a list within the limits takes as long as it needs,
which can be 20 s or more while large traces are being analyzed. **A busy server may also answer 503,
and then you should ask again.** That happens to up to 1 in 100 lists of a million files during such
analyses, and when other requests have the memory that a list needs.

## Comparing runs that used different folders

    curl '127.0.0.1:8080/api/compare?run=1&run=2&pair=base'

A comparison also takes `pair`, which on its page is the box "Ignore folders":
- `path` pairs files by their exact names. It's the default, also if `pair` is empty.
- `base` pairs them by base name, which is the text after the last `/`. A name that has no `/`, or
  ends in one, is its own base name. Case matters.
- Anything else gets 400.

With `base`, each row is named by its base name, and `match`, sorting by name and ties all go by
that, so a search doesn't see the folders. Each of the JSON's `files` also has `paths`: the file's
full name in each run, oldest first, or null where it's absent.

**If one run has several files with the same base name, each gets a row of its own,** so `name` can
repeat, and the page shows the full names in those rows. Files are paired like this:
- A file's endings are its base name, then that with one more folder, and so on up to its whole name:
  log, y/log, t1/y/log, /t1/y/log.
- A file is paired by its shortest ending that no chosen run has on two files, or by its whole name if
  there's none. Files share a row when that ending is the same, so those with the same full name
  always do.
- Rows with the same base name go in byte order of that ending, which is reversed only when names are
  sorted in descending order.

So /t1/y/log is paired with /t2/y/log, whether or not each run has x/log too. But **/t1/log and /t2/log
stay apart if any chosen run has another log beside its own,** and adding a run to a comparison can
split a row.

**With `base` and more than two runs, the files' full names can take up to 400,000,000 bytes,** counted
over the chosen runs, whether they match or not. A byte below 32, or one of `"&'<>\`, counts as six,
since a reply may have to escape it. Past that the JSON gets 422, and the page has just the totals. Two
runs are never refused for their names. A comparison at this limit can take over 1 GB of memory, so
give the server 4 GB.

Ignoring folders takes longer:

| Files | Names | Time | Memory |
|-|-|-|-|
| Two runs of 100,000 | Up to 100 bytes | 0.2 to 0.5 s | 60 MB |
| Two runs of 100,000 | 600 bytes | About 1 s | 300 MB |
| Two runs of 100,000 | 650 bytes, in twos that differ only in their first folder | 1.5 to 2.5 s | 300 MB |
| A million | Short | 1 to 2 s | 200 MB |
| A million | 72-byte base names | 2 to 3 s | 300 MB |
| A million | 400 bytes | 4 to 7 s | 600 MB |

## Traces

    # TIME FILE window FIRST_PAGE LENGTH
    10.000100 /data/orders.db window 0 8
    # TIME FILE fault PAGE
    10.000250 /data/orders.db fault 1

Lines may be in any order, and end with LF or CR LF. Those that are blank or begin with `#` are
skipped. A time is in any one unit, with up to 9 decimal places. A file's name may have spaces, but
no line may have a carriage return inside it. One bad line refuses the whole trace, and the run's
page says which line and why. So does a comment in a trace that has no line break at all, since its
breaks may have been lost.

**Two lines that have lost the break between them can be read as one,** with no warning, because a
name may have spaces. `1 a window 0 42 a fault 0` is one fault in the file `a window 0 42 a`. The same
goes for a line with a comment at its end, if that ends like a fault or a window.

A fault is **credited** to the latest window in its file that covers its page and has an earlier
time. A window's page is **used** if a fault on it was credited to that window, and is otherwise
**wasted**. The **hit rate** is the share of faults that were credited, and the **use rate** is the
share of prefetched pages that were used.

A trace may have 64 MiB. A typical one of that size, with 1.3 million lines, takes about 5 s and
400 MB of memory, and one that names 4 million files takes about 25 s and 1.5 GB. So for traces that
large, give the server 4 GB.

## What's proved, and what isn't

Proved about reading a trace, for any bytes (src/trace.stet, against the format in
src/trace_format.stet):
- Each fault line and window line reaches the analysis exactly once, under the file that it names,
  with its line number, its exact time and its pages. Nothing else does. Each file comes once, in
  byte order.
- A trace that has a bad line is refused, with the number of the first one. So is one that's just a
  comment with no line break, at line 1. No other trace is refused.
- A line that's written as above, with single spaces and within the limits, means what was written,
  whatever words its file's name has.

Proved about the analysis (src/analysis.stet and src/totals.stet):
- Each fault is listed exactly once, under one window or as uncredited. Its window covers its page
  and was issued before it, and no later window could have served it. It's uncredited only if no
  window could.
- A window's used pages are the different pages of the faults that it served, and its used and wasted
  pages add up to its length.
- Each window is listed once. Windows and faults are in order of time, and then of line.
- A file's totals count its credited and uncredited faults, its windows, those that served no fault,
  and their used and wasted pages. A trace's totals count the same over all of its files, so its
  credited and uncredited faults add up to its number of fault lines.

Proved about saving the results, which is done in batches (src/results.stet and src/workers.stet):
- What's saved for a run is the analysis of the server's working copy of its trace, and the run is
  refused only for a bad line in that copy.
- Each result is saved under its own run, file and window, and other runs' results are left alone.
- If each batch follows on from the last, and nothing else changes the run meanwhile, the run is
  marked as analyzed with exactly that analysis's results and totals.
- No batch skips ahead, and saving doesn't report success until the run is analyzed or refused. That
  it never goes back, and so comes to an end, is only tested.

Proved about the lists of files, in a run and in a comparison (src/ranking.stet, src/run_files.stet,
src/comparison.stet, src/endings.stet and src/too_large.stet):
- Paging gives each matching file exactly once, in the order asked, with ties by name and "n/a" last.
  Within the limits, only a `from` past the end is refused.
- Each listed file has its own saved figures and number.
- A comparison's row has each run's file with that exact name, and says "absent" only for a run that
  has none. Rows are ranked by their change from the first run to the last.
- If folders are ignored, searching and ordering go by base names instead, and a row's `paths` are its
  files' full names. Files with one base name share a row just when the rule above gives them the
  same ending, and their rows go in the order of those endings.
- Either way, files with the same full name share a row.
- A comparison is declined just when it's past the limit on files or on names. How many bytes each
  name counts for is only tested.
- A subtotal's counts are the sums over the matching files, and the files' changes in any count add
  up to the subtotals' change.

Those proofs take two things as given, which come from the reading, analysis and saving above: a run's
files are numbered in the order of their names, and its totals are the sums of theirs.

Proved for every route and job, and also checked on every change to the data (src/state.stet):
- A run's id always means the same trace.
- Once a run is analyzed, refused or stopped, its status and results can't change until it's deleted.
- A deleted run stays due for cleaning up until all of its results are gone.

**No proof says that a request gets its answer.** It may still panic, or run out of time or memory.
The proofs about stored data take the store's word for how its tables work.

Checked at run time, on every change to the data, but not proved (src/state.stet):
- The working copy of a trace has the upload's SHA-256, and stays as it is while the run waits.
- A run counts as analyzed only once it has as many saved files, windows and faults as its totals
  say, even if two tries at analyzing it overlap.

Only tested:
- All that the pages and the JSON show, including the rates and why a line is bad. Drawn traces with
  several files and decimal times are uploaded, and their run, file, window and fault pages are
  compared with a plain reading of the spec.
- Reading `match`, `sort`, `order`, `pair` and the chosen runs from an address, with their defaults,
  putting the runs oldest first, and working out a figure or a change from the counts. The JSON lists
  of drawn runs are paged through and compared with a plain reading of the rules.
- That a page shows the full names in just the rows that share a base name.
- That the controls and links keep the other choices, and what the pages and the JSON say past
  either limit.
- That a list over two runs of 100,000 files comes within two seconds on an idle server, and doesn't
  hold up uploads.
- That a list within the limits never fails for being too much work. The largest comparisons of
  several shapes are made on a server with 4 GB, and lists of a million files are made 48 at once, and
  while large traces are analyzed.
- Reading a trace's working copy back from the store, and downloading a trace.
- That an accepted trace is kept and analyzed despite crashes, power failures and a full disk, with
  uploads and deletions at the same time, and at the largest size.
- That an analysis which panics or runs out of memory is tried again, and is `stopped` the fifth time.
- That a small trace doesn't wait for large ones, and that large ones don't run each other out of
  memory.
- That an upload which repeats an idempotency key gets the first one's run.
- That a deleted run does get cleaned up, leaving none of its results in the tables on disk.

`.ci/run` runs the proofs and the tests, apart from the scripts in slow/. Those take minutes each, and
are run by hand, as in `PROGRAM=tmp/main PORT=8081 slow/busy_server.py`.
