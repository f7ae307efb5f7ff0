# Reviews

The three bugs below have been mended, and the owner has settled the questions. README.md says what
holds today.

## 2027-01-07, at acde74b
Two bugs, both in comparisons that are within README.md's limit but have very long file names. I saw
no lost data, and no figure or order that breaks the rules.

### Bugs
1. **A comparison of under a million files can get 500.**
   - Input: on a fresh, idle server, upload 60 runs of 15,000 files, each trace about 60 MB. Run K's
     line I is `1 /tmp/K/DIR/HASH.parquet window 0 8`, where DIR is 3,900 `d`s and HASH is the SHA-256
     of I in hex. Once they're analyzed, get `/api/compare?run=1&…&run=60&pair=base`.
   - Right answer: 200, with `matched` 15,000. These are 900,000 files with names under 4,096 bytes,
     and README.md says that one request can search, rank or pair up to 1,000,000.
   - What it did: 500 `over_cpu`, "this needs more CPU time than a request's limit of 250 ms", after
     5 to 7 s, in 8 tries of 8. With just 40 of the runs it failed in 1 try of 6, and with `match=a`
     in place of `pair=base` in 2 of 8, so the same request can work and then fail. With 66 such runs
     the page gave "Error 500", without even the runs' totals.
   - I didn't see it with neither `pair` nor `match`, or with names of up to 2,000 bytes.
2. **Ignoring folders over hundreds of runs can get 507.** The last ticket's closing note expected
   this, but README.md gives no such limit.
   - Input: 400 runs of 100 files. Run K's line I is `1 /K/DIR/fI fault 0`, where DIR is 4,000 `d`s.
     Get `/api/compare` with all 400 and `pair=base`.
   - Right answer: 200, with 100 rows and their `paths`. It's only 40,000 files.
   - What it did: 507 `over_memory`. With 300 runs it answers, in 125 MB. The page with `pair=base`
     still works with 700, and so does the JSON without it.

### For the owner to decide
- **Ignoring folders can split a file from itself.** This is the open question in NOTES.md, at its
  worst. One run has `1 /t1/x/log window 0 100` and `1 /t1/y/log window 0 5`, and the next has only
  the second line. With `pair=base`, x/log is paired with y/log (100, 5, change −95), and y/log is
  "absent" (change −5) from a run that has that very path, unchanged. The page shows the full names
  and a note. The JSON has `paths`, but nothing that marks the row as a guess. Should files whose
  paths are the same, or end in the same folders, be paired first?
- **Ignoring folders sometimes takes over two seconds while the server is busy.** Two runs of 100,000
  files with 72-byte base names take about 0.5 s. While a run of 600,000 files was being analyzed or
  deleted, about 1 request in 10 took from 1.8 to 3.8 s. With 600-byte base names, one took 6.3 s.
  Without `pair`, none took over 0.5 s. Do the two seconds apply then? Also, a million files with 72-byte
  base names took 3 to 7 s on an idle server, and once 11 s, where README.md says 1 to 3 s.
- **A comment at a line's end can turn a window into a fault,** as README.md warns.
  `1 a window 0 8 # page fault 3` is accepted as one fault in the file `a window 0 8 # page`, so its 8
  wasted pages go uncounted. Two joined lines do the same. You've settled this, so it's listed only
  because it gives a wrong figure with no warning.

### What I tried, with the built server, and found right
- 40 drawn traces with many ties and odd names (quotes, markup, NUL, tabs, `&`, `%41`, `fault`, a
  final `/`, repeated base names), against a model of my own. 2,500 comparisons and as many lists of
  a run's files were paged to the end as JSON, and the comparisons also by their pages' Next links.
- The edges of times, pages, lengths, names, `from`, `pair` and the 64 MiB limit; a total past 2^53;
  exactly 1,000,000 files and one more; 2,500 runs in one comparison; and paging the list of runs.
- Uploads that are empty, chunked, compressed, UTF-16, cut short or from another site; odd file names
  in the form; and a run's own download uploaded again.
- Twelve uploads at once with one idempotency key; the same trace twice, with one deleted; 20
  comparisons at once; and deleting a run while it's being compared.
- Ten kills or shutdowns amid uploads, analyses and deletions. Each accepted trace came back byte for
  byte with the right totals, and no deleted run came back.
- A second server on the same data, which is refused; data reached through a link; and a trace, the
  journal or a table cut short, which gave 503 or a refusal to start.

Not tried: a full disk, too little memory, and how the pages look in a browser.

## 2027-01-07, at d6a9137
A second look, at what the review above left out. One more bug, which is rare and passes on a retry.
I saw no lost data, and no figure that breaks the rules. The code hasn't changed, so the two bugs and
the questions above still stand.

### Bugs
1. **Ranking a million files now and then gets 500 or 503 while large traces are being analyzed.**
   Unlike bug 1 above, it needs neither long names nor many runs.
   - Input: a trace of N files has the lines `1 /DIR/fI window 0 L`, for I from 0 to N − 1, where L is
     I × 7919 mod 9973 + 1. On a fresh server with 4 cores, upload run 1 with 1,000,000 files, runs 2
     and 3 with 500,000 and runs 4 and 5 with 100,000, with DIR from `a` to `e`, and wait for them.
     Then upload one of 1,500,000 files six times. Until those are analyzed, which takes about 75 s,
     have four callers keep getting `/api/runs/1/files?sort=wasted`.
   - Right answer: 200 each time. README.md says that one request can rank up to 1,000,000 files, and
     large traces are analyzed in the background so that the service can be used meanwhile.
   - What it did: of 541 requests, four got 500 `over_cpu`, "ask for less at a time", in under a
     second, and one got 503 `unavailable`, "the request was interrupted". With four uploads in place
     of six, each of three tries had one or two 500s in about 350 requests. With eight callers of
     `/api/compare?run=2&run=3`, 597 requests had three 500s and two 503s.
   - A lone caller can get the 503 too: once in 391 requests, over two tries with ten uploads.
   - I didn't see it with no analysis going on, even with 16 callers, or in 9,000 comparisons of two
     runs of 100,000 files during analyses, of which the slowest took 1.6 s.

### For the owner to decide
- **`curl -d` in place of `--data-binary` can empty a whole trace, with no warning.** It's README.md's
  gap about joined lines at its worst, since `-d` drops every line break. sample.trace begins with a
  comment, so `curl -d @sample.trace '127.0.0.1:8080/api/runs?name=x'` gives an `analyzed` run with no
  files, faults or waste, where the trace has 9 faults and 71 wasted pages. A trace with no comments
  and under 4 KB can become one fault in one file. README.md warns of two joined lines, but not of
  this slip. Should it, or should a trace that has text but no fault or window be refused?

### What I tried, with the built server, and found right
- Every file's, window's and uncredited list's page for 150 drawn traces, against a model of my own:
  11,000 lists, followed by their Next links. The traces had ties, decimal times, times near 2^64,
  pages near 2^62, tabs, mixed line endings and a byte order mark.
- Data from three earlier releases (d27e9f7, 921780d and 249df25), each killed during an analysis and
  just after a deletion. Results, refusals, downloads and idempotency keys all carried over.
- Ten shapes of 64 MiB trace, such as one line, only line breaks, 5.6 million faults on one page, 4.5
  million windows and 4.5 million files. The slowest took 25 s and 1.8 GB, and deep pages were quick.
- A full or failing disk during an analysis, by making writes, syncs, reads or opens fail with
  `strace`. Each time the server recovered by itself, and kept every upload that it had accepted.
- Too little memory, with `STET_MEMORY` from 512M to 4G and up to 24 uploads of 64 MiB at once.
  Uploads that didn't fit got 503 or 507. Only a trace that couldn't fit alone was `stopped`: I
  couldn't get uploads to stop one that fits, which NOTES.md says they may.
- 100,000 runs from 32 callers. The next gets 507, a repeated key still gets its run, and deleting one
  run makes room for one.
- Deleting a run during its download, resuming a download, odd names of runs, searching for a whole
  name of 4,096 bytes, and numbers out of range in addresses.
- In a simulation, not the built server: a deleted trace's text is gone from the disk after 25 hours,
  and another run with the same bytes as a deleted one can still be downloaded after four days.

Not tried: the 64 GiB quota, a disk that's really full, and how the pages look in a browser, since
Stet's test tabs don't open this server's pages.
