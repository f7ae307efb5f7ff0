# Readahead Trace Viewer

This HTTP service shows storage engineers whether prefetching fetched what programs later read. You
upload a trace of the page faults and readahead windows in a test run. The service then shows each
file's windows, the faults that each one served, the faults that none covered and the pages that
were wasted. Its main job is to compare runs, so that you can find the file whose waste grew.

**Nobody signs in.** Anyone who can reach the server can see, upload and delete runs.

## Traces and their figures

A trace is text, in which each line is a window of prefetched pages or a fault on one page:

    # TIME FILE window FIRST_PAGE LENGTH
    10.000100 /data/orders.db window 0 8
    # TIME FILE fault PAGE
    10.000250 /data/orders.db fault 1

A fault is **credited** to the latest window in its file that covers its page and has an earlier
time. A window's page is **used** if a fault on it was credited to that window, and is otherwise
**wasted**. So the window above has one used page and seven wasted ones. The **hit rate** is the
share of faults that were credited, and the **use rate** is the share of prefetched pages that were
used. An uploaded trace and its results are called a **run**.

## Finding the file whose waste grew

Build the server and start it:

    stet build
    tmp/main

It serves http://127.0.0.1:8080. `HOST` and `PORT` change the address, `HOSTS` lists the names that
it answers to, and `DATA` is its folder, which is data/ by default.

In another terminal, upload a trace from before a change and one from after it. Each reply has the
run's `id`, and on a fresh server those are 1 and 2.

```sh
curl --data-binary @- '127.0.0.1:8080/api/runs?name=before' <<END
1 /data/orders.db window 0 4
2 /data/orders.db fault 0
1 /data/orders.idx window 0 8
2 /data/orders.idx fault 5
END
curl --data-binary @- '127.0.0.1:8080/api/runs?name=after' <<END
1 /data/orders.db window 0 2
2 /data/orders.db fault 0
1 /data/orders.idx window 0 32
2 /data/orders.idx fault 5
END
```

Traces are analyzed in the background, so wait for both, and then compare them:

```sh
for id in 1 2; do
  while curl -s "127.0.0.1:8080/api/runs/$id" | grep -q '"status":"waiting"'; do sleep 1; done
done
curl '127.0.0.1:8080/api/compare?run=1&run=2'
```

The file whose waste grew the most comes first. Here it's orders.idx, which went from 7 wasted pages
to 31. This is the reply, with some of its fields left out:

    {"matched": 2, "files": [
      {"name": "/data/orders.idx", "totals": [{"wasted": 7}, {"wasted": 31}], "change": 24},
      {"name": "/data/orders.db", "totals": [{"wasted": 3}, {"wasted": 1}], "change": -2}]}

You can do the same in a browser. The first page has a form to upload a trace, and a list of runs
that you can check and compare. This comparison is at http://127.0.0.1:8080/compare?run=1&run=2,
where each file's figure links to its windows in that run.

## Uploading your own traces

To upload a file such as sample.trace, write `--data-binary @sample.trace`. Send an
`idempotency-key` header to make the upload safe to retry. `/api/runs/ID` gives the run's `status`,
which is `waiting`, `analyzed` (with `totals`), `refused` (with `bad_line`) or `stopped`. A run is
stopped if its analysis keeps crashing or running out of memory.

Lines may be in any order, and end with LF or CR LF. Those that are blank or begin with `#` are
skipped. A time is in any one unit, with up to 9 decimal places. A file's name may have spaces, but
no line may have a carriage return inside it. One bad line refuses the whole trace, and the run's
page says which line and why. So does a comment in a trace that has no line break at all, since its
breaks may have been lost.

**Use `--data-binary`, and not `-d`,** which drops the trace's line breaks. Most such traces are
refused, but a short one can become one valid line, and then has the wrong figures with no warning.

**Two lines that have lost the break between them can be read as one,** with no warning, because a
name may have spaces. `1 a window 0 42 a fault 0` is one fault in the file `a window 0 42 a`. The same
goes for a line with a comment at its end, if that ends like a fault or a window.

## Searching and ranking files

You can search a run's files or a comparison's, and rank them by any figure:

```sh
curl '127.0.0.1:8080/api/runs/1/files?match=/data/&sort=wasted'
curl '127.0.0.1:8080/api/compare?run=1&run=2&sort=use_rate&order=asc'
```

These give 100 files at a time, and take the same choices as a run's page and a comparison's:
- `match` keeps the files whose name contains that exact text.
- `sort` is `name`, `hit_rate`, `faults`, `credited`, `uncredited`, `use_rate`, `prefetched`, `used`,
  `wasted`, `windows` or `unused_windows`. The default is `name` for a run, and `wasted` for a
  comparison, where a figure ranks by its change from the oldest run to the newest.
- `order` is `asc` or `desc`. The default is `asc` for names and `desc` for figures.
- `from` is the first row to give, counting from 1. A reply's `next` is the next page's, or null.

A run's reply is `{"matched", "subtotal", "files": [{"name", "number", "totals"}], "next"}`. `matched`
and `subtotal` cover all of the matching files, and `number` is the one in the file's address.

A comparison's is `{"runs": [{"id", "name", "subtotal"}], "matched", "files": [{"name", "totals",
"change"}], "next"}`. Runs are oldest first, and `totals` has an entry for each, which is null where
the file is absent. `change` is in the sorted figure, or in wasted pages if the sort is by name.

An unknown `sort` or `order`, or fewer than two runs, gets 400. An unknown run, or a `from` past the
end, gets 404, and a run that isn't analyzed gets 409.

## Comparing runs that used different folders

A comparison can ignore folders, so that /tmp/run1/a.db is paired with /tmp/run2/a.db:

```sh
curl '127.0.0.1:8080/api/compare?run=1&run=2&pair=base'
```

On a comparison's page, `pair` is the box "Ignore folders". It has these values:
- `path` pairs files by their exact names. It's the default, also if `pair` is empty.
- `base` pairs them by base name, which is the text after the last `/`. A name that has no `/`, or
  ends in one, is its own base name. Case matters.
- Anything else gets 400.

With `base`, each row is named by its base name, and `match`, sorting by name and ties all go by
that, so a search doesn't see the folders. Each of the JSON's `files` also has `paths`: the file's
full name in each run, oldest first, or null where it's absent.

**If one run has several files with the same base name, each gets a row of its own,** so `name` can
repeat, and the page shows the full names in those rows. Files are paired like this:
- A file's endings are its base name, then that with one more folder, and so on up to its whole name:
  log, y/log, t1/y/log, /t1/y/log.
- A file is paired by its shortest ending that no chosen run has on two files, or by its whole name if
  there's none. Files share a row when that ending is the same, so those with the same full name
  always do.
- Rows with the same base name go in byte order of that ending, which is reversed only when names are
  sorted in descending order.

So /t1/y/log is paired with /t2/y/log, whether or not each run has x/log too. But **/t1/log and /t2/log
stay apart if any chosen run has another log beside its own,** and adding a run to a comparison can
split a row.

## Limits and times

The service has these limits, and NOTES.md gives the rest:
- **A trace may have 64 MiB.**
- **One request can search, rank or pair up to 1,000,000 files,** counted over the chosen runs, whether
  they match or not. Past that the JSON gets 422, a run's page lists all of its files by name, and a
  comparison's has just the totals. A run of any size can be listed by name.
- **With `pair=base` and more than two runs, the files' full names can take up to 400,000,000 bytes,**
  counted in the same way. A byte below 32, or one of `"&'<>\`, counts as six, since a reply may have
  to escape it. Past that the JSON gets 422, and the page has just the totals. Two runs are never
  refused for their names.
- An address can have 32 KB, which is room to compare over 3,000 runs.

The largest traces, and a comparison at the limit on names, can take over 1 GB of memory, so give
the server 4 GB if you have those. These times are for an idle server:

| Job | Size | Time | Memory |
|-|-|-|-|
| Analyzing | A typical 64 MiB trace, with 1.3 million lines | About 5 s | 400 MB |
| Analyzing | A 64 MiB trace that names 4 million files | About 25 s | 1.5 GB |
| Comparing | Two runs of 100,000 files | About 0.1 s | |
| Comparing | A million files | About 0.5 s | 100 MB |
| Comparing | A million files with names of 4,000 bytes | Over 5 s | |
| Ignoring folders | Two runs of 100,000 files with names of up to 100 bytes | 0.2 to 0.5 s | 60 MB |
| Ignoring folders | The same with names of 600 bytes | About 1 s | 300 MB |
| Ignoring folders | The same with 650 bytes, in twos that differ only in their first folder | 1.5 to 2.5 s | 300 MB |
| Ignoring folders | A million files with short names | 1 to 2 s | 200 MB |
| Ignoring folders | A million files with base names of 72 bytes | 2 to 3 s | 300 MB |
| Ignoring folders | A million files with names of 400 bytes | 4 to 7 s | 600 MB |

The aim is that a list over two runs of 100,000 files comes within two seconds on an idle server. On
a busy server, a list within the limits takes as long as it needs, which can be 20 s or more while
large traces are being analyzed. **A busy server may also answer 503, and then you should ask
again.** That happens to up to 1 in 100 lists of a million files during such analyses, and when other
requests have the memory that a list needs.

## What's proved, and what's only tested

In short, it's proved that a trace is read and analyzed by the rules above, and that paging through a
list gives each matching file once, in the order asked. What the pages and the JSON then show is only
tested, and so are the rates, the speed and recovery from crashes.

### Proved

These hold for reading a trace, whatever its bytes (src/trace.stet, against the format in
src/trace_format.stet):
- Each fault line and window line reaches the analysis exactly once, under the file that it names,
  with its line number, its exact time and its pages. Nothing else does. Each file comes once, in
  byte order.
- A trace that has a bad line is refused, with the number of the first one. So is one that's just a
  comment with no line break, at line 1. No other trace is refused.
- A line that's written as above, with single spaces and within the limits, means what was written,
  whatever words its file's name has.

These hold for the analysis (src/analysis.stet and src/totals.stet):
- Each fault is listed exactly once, under one window or as uncredited. Its window covers its page
  and was issued before it, and no later window could have served it. It's uncredited only if no
  window could.
- A window's used pages are the different pages of the faults that it served, and its used and wasted
  pages add up to its length.
- Each window is listed once. Windows and faults are in order of time, and then of line.
- A file's totals count its credited and uncredited faults, its windows, those that served no fault,
  and their used and wasted pages. A trace's totals count the same over all of its files, so its
  credited and uncredited faults add up to its number of fault lines.

These hold for saving the results, which is done in batches (src/results.stet and src/workers.stet):
- What's saved for a run is the analysis of the server's working copy of its trace, and the run is
  refused only for a bad line in that copy.
- Each result is saved under its own run, file and window, and other runs' results are left alone.
- If each batch follows on from the last, and nothing else changes the run meanwhile, the run is
  marked as analyzed with exactly that analysis's results and totals.
- No batch skips ahead, and saving doesn't report success until the run is analyzed or refused. That
  it never goes back, and so comes to an end, is only tested.

These hold for the lists of files, in a run and in a comparison (src/ranking.stet,
src/run_files.stet, src/comparison.stet, src/endings.stet and src/too_large.stet):
- Paging gives each matching file exactly once, in the order asked, with ties by name and "n/a" last.
  Within the limits, only a `from` past the end is refused.
- Each listed file has its own saved figures and number.
- A comparison's row has each run's file with that exact name, and says "absent" only for a run that
  has none. Rows are ranked by their change from the first run to the last.
- If folders are ignored, searching and ordering go by base names instead, and a row's `paths` are its
  files' full names. Files with one base name share a row just when the rule above gives them the
  same ending, and their rows go in the order of those endings.
- Either way, files with the same full name share a row.
- A comparison is declined just when it's past the limit on files or on names. How many bytes each
  name counts for is only tested.
- A subtotal's counts are the sums over the matching files, and the files' changes in any count add
  up to the subtotals' change.

Those proofs take two things as given, which come from the reading, analysis and saving above: a run's
files are numbered in the order of their names, and its totals are the sums of theirs.

These hold for every route and job, and are also checked on every change to the data
(src/state.stet):
- A run's id always means the same trace.
- Once a run is analyzed, refused or stopped, its status and results can't change until it's deleted.
- A deleted run stays due for cleaning up until all of its results are gone.

**No proof says that a request gets its answer.** It may still panic, or run out of time or memory.
The proofs about stored data take the store's word for how its tables work.

### Checked as the server runs

These aren't proved, but every change to the data is checked against them (src/state.stet):
- The working copy of a trace has the upload's SHA-256, and stays as it is while the run waits.
- A run counts as analyzed only once it has as many saved files, windows and faults as its totals
  say, even if two tries at analyzing it overlap.

### Only tested

Tests show that these work for the cases that they try:
- The pages and the JSON show the right things, including the rates and why a line is bad. Random
  traces with several files and decimal times are uploaded, and their run, file, window and fault
  pages are compared with a plain reading of the spec.
- `match`, `sort`, `order`, `pair` and the chosen runs are read from an address with their defaults,
  the runs are put oldest first, and a figure or a change is worked out from the counts. The JSON
  lists of random runs are paged through and compared with a plain reading of the rules.
- A page shows the full names in just the rows that share a base name.
- The controls and links keep the other choices, and the pages and the JSON say when a list is past
  either limit.
- A list over two runs of 100,000 files comes within two seconds on an idle server, and doesn't hold
  up uploads.
- A list within the limits never fails for being too much work. The largest comparisons of several
  shapes are made on a server with 4 GB, and lists of a million files are made 48 at once, and while
  large traces are analyzed.
- A trace's working copy is read back from the store as it was saved, and so is a download.
- An accepted trace is kept and analyzed despite crashes, power failures and a full disk, with
  uploads and deletions at the same time, and at the largest size.
- An analysis that panics or runs out of memory is tried again, and is `stopped` the fifth time.
- A small trace doesn't wait for large ones, and large ones don't run each other out of memory.
- An upload that repeats an idempotency key gets the first one's run.
- A deleted run does get cleaned up, leaving none of its results in the tables on disk.

### Running the checks

`.ci/run` runs the proofs and the tests. Those in src/scenes/ run the whole server on a simulated
disk and network, and the scripts in test/ run the built one. The scripts in slow/ take minutes each,
so they're run by hand, as in `PROGRAM=tmp/main PORT=8081 slow/busy_server.py`.
