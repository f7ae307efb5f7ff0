"""Starts the built server and calls it, for the scripts here and in slow/.

PROGRAM is the server's path, and PORT is a free port. This file has no #! line, so that
`stet test --scripts` doesn't run it.
"""
import json
import os
import pathlib
import subprocess
import sys
import tempfile
import time
import urllib.error
import urllib.request
from typing import NamedTuple

URL = f"http://127.0.0.1:{os.environ['PORT']}"
ANALYSIS_SECONDS = 240
opener = urllib.request.build_opener(urllib.request.ProxyHandler({}))


class Reply(NamedTuple):
    status: int
    body: bytes

    def text(self):
        return self.body.decode()

    def json(self):
        return json.loads(self.body)


def choosing(ids):
    """The part of a comparison's address that chooses these runs."""
    return "&".join(f"run={id}" for id in ids)


class Server:
    """Runs on empty data for the length of a `with` block. `memory` is a limit such as "4G"."""

    def __init__(self, memory=None, reply_seconds=120):
        self.memory = memory
        self.reply_seconds = reply_seconds

    def __enter__(self):
        self._folder = tempfile.TemporaryDirectory()
        self._log = pathlib.Path(self._folder.name, "log")
        self._start()
        return self

    def __exit__(self, failure, *_):
        self._kill()
        if failure:
            print(self.log()[-4_000:], file=sys.stderr)
        self._folder.cleanup()

    def _start(self):
        env = {**os.environ, "DATA": os.path.join(self._folder.name, "data")}
        if self.memory:
            env["STET_MEMORY"] = self.memory
        with self._log.open("a") as log:
            self._process = subprocess.Popen([os.environ["PROGRAM"]], env=env,
                                             stdout=subprocess.PIPE, stderr=log)
        if not self._process.stdout.readline().startswith(b"ready"):
            self._kill()
            raise AssertionError(f"the server didn't start: {self.log()}")

    def _kill(self):
        self._process.kill()
        self._process.wait()

    def kill_and_restart(self, memory=None):
        """It keeps its data, and its limit on memory unless this gives another."""
        self._kill()
        self.memory = memory or self.memory
        self._start()

    def log(self):
        """All that it has logged, over every restart."""
        return self._log.read_text(errors="replace")

    def call(self, path, body=None, content_type="text/plain"):
        """Returns the reply, whatever its status. It's a POST if there's a body."""
        request = urllib.request.Request(URL + path, body, {"content-type": content_type})
        try:
            with opener.open(request, timeout=self.reply_seconds) as reply:
                return Reply(reply.status, reply.read())
        except urllib.error.HTTPError as refusal:
            return Reply(refusal.code, refusal.read())

    def get(self, path):
        """Returns the reply, which has to be a 200."""
        reply = self.call(path)
        assert reply.status == 200, (path[:200], reply.status, reply.body[:200])
        return reply

    def upload(self, trace, name="run"):
        """Takes the trace's bytes, and returns the run's id without waiting for its analysis."""
        reply = self.call(f"/api/runs?name={name}", trace)
        assert reply.status == 202, reply
        return reply.json()["id"]

    def run(self, id):
        return self.get(f"/api/runs/{id}").json()

    def finished(self, id):
        """Waits for the run's analysis to end, and returns its JSON."""
        deadline = time.monotonic() + ANALYSIS_SECONDS
        pause = 0.005
        while (run := self.run(id))["status"] == "waiting":
            assert time.monotonic() < deadline, f"run {id} is still waiting"
            time.sleep(pause)
            pause = min(1.2 * pause, 0.2)
        return run

    def add_run(self, wasted):
        """Takes each file's wasted pages by its name, and returns the run's id once it's analyzed."""
        id = self.upload("".join(f"1 {name} window 0 {pages}\n" for name, pages in wasted.items()).encode())
        run = self.finished(id)
        assert run["status"] == "analyzed", run
        return id
