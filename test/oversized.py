#!/usr/bin/env python3
"""Checks that the built program, $PROGRAM, doesn't take in a reply that's too large to parse."""
import http.server
import os
import pathlib
import subprocess
import threading

MIB = 1 << 20
was_taken_in = threading.Event()


class Handler(http.server.BaseHTTPRequestHandler):
    def do_GET(self):
        self.send_response(200)
        self.send_header("Content-Length", str(1024 * MIB))
        self.end_headers()
        try:
            # This is more than a socket's buffers hold, and little enough for any machine.
            for _ in range(128):
                self.wfile.write(b" " * MIB)
            was_taken_in.set()
        except ConnectionError:
            pass

    def log_message(self, *_):
        pass


server = http.server.ThreadingHTTPServer(("127.0.0.1", int(os.environ["PORT"])), Handler)
threading.Thread(target=server.serve_forever, daemon=True).start()
url = f"http://127.0.0.1:{server.server_port}"
settings = {**os.environ, "JOBS_URL": url, "CATALOG_URL": url}
pathlib.Path("approved.json").write_text("{}")

command = [os.environ["PROGRAM"], "--approved", "approved.json", "--out", "lists", "zpeak"]
result = subprocess.run(command, env=settings, capture_output=True, text=True, timeout=60)
assert not was_taken_in.is_set()
assert result.returncode == 1 and not os.path.exists("lists"), result
