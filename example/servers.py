"""Stand-ins for the photo and billing servers, for a trial on this machine.

`python3 servers.py binlift bill ...` runs that command against them, and then stops them.
"""
import base64
import contextlib
import json
import os
import subprocess
import sys
import threading
from collections import Counter
from http.server import BaseHTTPRequestHandler, ThreadingHTTPServer


class Handler(BaseHTTPRequestHandler):
    protocol_version = "HTTP/1.1"
    disable_nagle_algorithm = True

    def reply(self, status, media_type, body):
        self.send_response(status)
        self.send_header("content-type", media_type)
        self.send_header("content-length", str(len(body)))
        self.end_headers()
        with contextlib.suppress(ConnectionError):  # The program hangs up on a frame that's too large.
            self.wfile.write(body)

    def name_lift(self, status, lift):
        self.reply(status, "application/json", json.dumps({"lift_id": lift}).encode())

    def do_GET(self):
        kind, lift = self.path.split("/")[1:3]
        if kind == "lifts":
            self.reply(200, "image/jpeg", self.server.frame(lift))
        else:
            self.name_lift(200 if lift in self.server.charges else 404, lift)

    def do_POST(self):
        charge = json.loads(self.rfile.read(int(self.headers["content-length"])))
        lift = charge["lift_id"]
        if base64.b64decode(charge["photo"]) != self.server.frame(lift):
            return self.name_lift(422, lift)

        self.server.charges[lift] += 1
        if self.server.answers_charge():
            self.name_lift(201, lift)

    def log_message(self, *_):
        pass


class Servers(ThreadingHTTPServer):
    """Both servers. This billing server ignores keys, so any repeated charge shows."""

    def __init__(self):
        super().__init__(("127.0.0.1", 0), Handler)
        self.charges = Counter()

    def __enter__(self):
        threading.Thread(target=self.serve_forever, daemon=True).start()
        return self

    def __exit__(self, *_):
        self.shutdown()
        self.server_close()

    def environment(self):
        url = f"http://127.0.0.1:{self.server_port}"
        return dict(os.environ, PHOTO_URL=url, PHOTO_TOKEN="p", BILLING_URL=url, BILLING_TOKEN="b")

    def frame(self, lift):
        return f"frame of {lift}".encode()

    def answers_charge(self):
        return True


if __name__ == "__main__":
    with Servers() as servers:
        sys.exit(subprocess.call(sys.argv[1:], env=servers.environment()))
