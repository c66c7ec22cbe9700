"""Stand-ins for the register and the exchange, in memory, at /register and /exchange.

`python3 demo/services.py` serves them on port 8080 for ten minutes. To play an applicant or an
agency, POST an item to a service's /feed, without its `seq` and `at`. Any token is accepted.
"""
import json
import threading
import time
from datetime import datetime, timedelta, timezone
from http.server import BaseHTTPRequestHandler, ThreadingHTTPServer

PAGE_SIZE = 500


class Services(ThreadingHTTPServer):
    request_queue_size = 64

    def __init__(self, port):
        super().__init__(("127.0.0.1", port), Handler)
        self.lock = threading.RLock()
        self.feeds = {"register": [], "exchange": []}
        self.messages = {}
        self.reports = {}
        self.last_time = datetime.now(timezone.utc)
        threading.Thread(target=self.serve_forever, daemon=True).start()

    def now(self):
        self.last_time = max(datetime.now(timezone.utc), self.last_time + timedelta(milliseconds=1))
        return self.last_time.isoformat(timespec="milliseconds")

    def add(self, service, **item):
        with self.lock:
            feed = self.feeds[service]
            feed.append({**item, "seq": len(feed) + 1, "at": self.now()})
            return {"seq": len(feed)}

    def respond(self, method, path, body):
        path, _, after = path.partition("?after=")
        match [method, *path.split("/")[1:]]:
            case ["GET", "register" | "exchange" as service, "feed"]:
                feed, end = self.feeds[service], int(after) + PAGE_SIZE
                return {"items": feed[int(after):end], "has_more": end < len(feed), "as_of": self.now()}
            case ["POST", "register" | "exchange" as service, "feed"]:
                return self.add(service, **body)
            case ["POST", "exchange", "messages"]:
                kept = self.messages.setdefault(body["id"], {**body, "received_at": self.now()})
                return {"received_at": kept["received_at"]}
            case ["POST", "register", "reports"]:
                if body["as_of"] >= self.reports.get(body["application"], body)["as_of"]:
                    self.reports[body["application"]] = body
                return {}


class Handler(BaseHTTPRequestHandler):
    protocol_version = "HTTP/1.1"
    disable_nagle_algorithm = True

    def do_GET(self):
        body = self.rfile.read(int(self.headers.get("content-length", 0)))
        with self.server.lock:
            reply = self.server.respond(self.command, self.path, json.loads(body or "{}"))
        text = json.dumps(reply).encode() + b"\n"
        self.send_response(404 if reply is None else 200)
        self.send_header("content-length", str(len(text)))
        self.end_headers()
        self.wfile.write(text)

    do_POST = do_GET

    def log_message(self, *_):
        pass


if __name__ == "__main__":
    Services(8080)
    time.sleep(600)
