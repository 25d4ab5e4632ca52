"""A job history and a file catalog on one loopback port, for the scripts in this folder."""
import collections
import http.server
import json
import threading
import time
import urllib.parse

PAGE_SIZE = 500


def serve(port, tasks, files, lookups_per_second=None):
    """Serves until the script ends, and returns the settings that point the program at it.

    `tasks` has each task's records. `files` has each file's blocks, or None if it's unavailable.
    The catalog gives 429 to the calls in each second that are over `lookups_per_second`.
    """
    lookups, lock = collections.Counter(), threading.Lock()

    def is_over_limit():
        with lock:
            second = int(time.monotonic())
            lookups[second] += 1
            return lookups_per_second is not None and lookups[second] > lookups_per_second

    def listing(name):
        if name not in files:
            return {"name": name, "status": "unknown"}
        if files[name] is None:
            return {"name": name, "status": "unavailable"}
        return {"name": name, "status": "available", "blocks": files[name]}

    class Handler(http.server.BaseHTTPRequestHandler):
        def do_GET(self):
            url = urllib.parse.urlparse(self.path)
            records = tasks.get(url.path.split("/")[2])
            if records is None:
                return self.send_error(404)
            start = int(urllib.parse.parse_qs(url.query).get("cursor", ["0"])[0])
            end = start + PAGE_SIZE
            self.reply({"jobs": records[start:end], "next": str(end) if end < len(records) else None})

        def do_POST(self):
            question = json.loads(self.rfile.read(int(self.headers["Content-Length"])))
            if is_over_limit():
                self.send_response(429)
                self.send_header("Retry-After", "1")
                self.send_header("Content-Length", "0")
                return self.end_headers()
            self.reply({"files": [listing(name) for name in question["names"]]})

        def reply(self, value):
            body = json.dumps(value).encode()
            self.send_response(200)
            self.send_header("Content-Length", str(len(body)))
            self.end_headers()
            self.wfile.write(body)

        def log_message(self, *_):
            pass

    server = http.server.ThreadingHTTPServer(("127.0.0.1", port), Handler)
    threading.Thread(target=server.serve_forever, daemon=True).start()
    url = f"http://127.0.0.1:{server.server_port}"
    return {"JOBS_URL": url, "CATALOG_URL": url}
