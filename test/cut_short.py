#!/usr/bin/env -S python3 -B
# Runs the built program, $PROGRAM, against replies that the fake services can't send, such as one
# whose end is marked only by the connection closing.
import json
from collections import Counter

from office import Handler, configure, run_once, start_services

OK = b"HTTP/1.1 200 OK\r\nconnection: close\r\n"
HUGE = 17 << 20

# Each reply, and whether it can be told from a whole one without reading its body as JSON.
BROKEN = [
    (b"HTTP/1.1 2", True),
    (OK + b"content-le", True),
    (OK + b"transfer-encoding: chunked\r\n\r\n9\r\n{", True),
    (b"HTTP/1.1 503 Down\r\ncontent-length: %d\r\n\r\n" % HUGE + b" " * HUGE, True),
    (OK + b"\r\n", False),
    (OK + b'\r\n{"note": "caf\xc3', False),
]


class Breaking(Handler):
    """Sends `broken` in reply to the first two tries of each call, and then a reply with no length."""

    def do_GET(self):
        body = self.rfile.read(int(self.headers.get("content-length", 0)))
        path = self.path.partition("?")[0]
        with self.server.lock:
            reply = self.server.respond(self.command, self.path, json.loads(body or "{}"))
            tries[path] += 1
        self.close_connection = True
        self.wfile.write(broken if tries[path] < 3 else OK + b"\r\n" + json.dumps(reply).encode())

    do_POST = do_GET


class Dropping(Handler):
    """Keeps a feed's connection open, and drops every POST."""

    def do_POST(self):
        tries[self.path] += 1
        self.close_connection = True


def run_and_count_tries(data):
    tries.clear()
    return run_once(data=data, timeout=60)


tries = Counter()
services = start_services(Breaking)
services.add("register", application="DA-1", type="plans", revision=1, parts={"exits": "a"})
configure({"time_zone": "UTC", "holidays": [], "agencies": {"fire": {"days": 10, "parts": ["exits"]}}})

for number, (broken, is_plain) in enumerate(BROKEN):
    assert run_and_count_tries(f"data{number}") == 0, broken[:80]
    assert tries == {"/register/feed": 3, "/exchange/feed": 3, "/exchange/messages": 3,
                     "/register/reports": 3 if is_plain else 1}, (broken[:80], tries)

services.RequestHandlerClass = Dropping
assert run_and_count_tries("data") == 3
assert tries == {"/exchange/messages": 3, "/register/reports": 3}, tries
