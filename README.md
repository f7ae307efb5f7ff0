# Readahead Trace Viewer

An HTTP service that stores traces of page faults and readahead windows, and shows whether the
prefetched pages were used.
