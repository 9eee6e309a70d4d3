"""Stand-ins for both systems of API.md, on real sockets.

The scripts here import this. Run by itself, it serves a small company for ten minutes, with the old
system on the given port and the new one on the next.
"""
import bisect
import collections
import http.server
import json
import sys
import threading
import time
import urllib.parse


def line(number, payer, plan="talk", allowance=None, minutes=7, kilobytes=3):
    remaining = {"minutes": minutes, "kilobytes": kilobytes}
    return {"number": number, "state": "active", "plan": plan, "payer": payer,
            "allowance": allowance, "remaining": remaining}


class Systems:
    def __init__(self, lines, allowances):
        self.lines = {record["number"]: record for record in lines}
        self.numbers = sorted(self.lines)
        self.allowances = allowances
        self.members = collections.defaultdict(list)
        for record in lines:
            for link in ("payer", "allowance"):
                self.members[link, record[link]].append(record["number"])
        self.thawed = set()
        self.imports = {}
        self.page_size = 1000
        self.before_call = lambda route: None
        self.announced_size = lambda route, true_size: true_size

    def old(self, route, query, body):
        match route:
            case ["GET", "lines"]:
                start = bisect.bisect_right(self.numbers, query.get("after", ""))
                return 200, {"lines": [self.lines[n] for n in self.numbers[start:start + self.page_size]]}
            case ["GET", "payer"]:
                return 200, {"lines": self.members["payer", query["id"]]}
            case ["GET", "allowance"]:
                return 200, {"lines": self.members["allowance", query["id"]],
                             "remaining": self.allowances[query["id"]]}
            case ["POST", action]:
                return self.change(action, self.lines[body["number"]], body["move"])
        return 404, {}

    def change(self, action, record, move):
        is_active = record["state"] == "active"
        is_held = record["state"] == "frozen" and record["move"] == move
        if action == "thaw":
            self.thawed.add((record["number"], move))
            if is_active or is_held:
                record.update(state="active", move=move)
        elif action == "freeze" and (is_held or is_active and (record["number"], move) not in self.thawed):
            record.update(state="frozen", move=move)
        elif action == "retire" and not is_active and record["move"] == move:
            record.update(state="retired")
        else:
            return 409, {}
        return 200, record

    def new(self, route, query, body):
        match route:
            case ["GET", "imports"]:
                return 200, {"inactive": [m for m, i in self.imports.items() if i["state"] == "inactive"]}
            case ["PUT", "imports", move]:
                if any(copy["plan"] not in ("Basic", "Plus") for copy in body["lines"]):
                    return 422, {}
                stored = self.imports.setdefault(move, {**body, "state": "inactive"})
                return 409 if stored["state"] == "discarded" else 201, {}
            case ["GET", "imports", move]:
                return 200, self.imports[move]
            case ["POST", "imports", move, action]:
                stored = self.imports.setdefault(move, {"state": "discarded"})
                if stored["state"] == "inactive":
                    stored["state"] = "active" if action == "activate" else "discarded"
                return 200, {"state": stored["state"]}
        return 404, {}

    def live(self, kind):
        """Returns the new system's active "lines" or "allowances"."""
        return [copy for i in self.imports.values() if i["state"] == "active" for copy in i[kind]]

    def serve(self, port):
        """Serves until this process ends, and returns the variables that the command needs."""
        lock = threading.Lock()
        for offset, respond in enumerate((self.old, self.new)):
            server = http.server.ThreadingHTTPServer(("127.0.0.1", port + offset), Handler)
            server.respond, server.lock, server.systems = respond, lock, self
            threading.Thread(target=server.serve_forever, daemon=True).start()
        return {"OLD_URL": f"http://127.0.0.1:{port}", "OLD_TOKEN": "demo",
                "NEW_URL": f"http://127.0.0.1:{port + 1}", "NEW_TOKEN": "demo"}


class Handler(http.server.BaseHTTPRequestHandler):
    protocol_version = "HTTP/1.1"
    disable_nagle_algorithm = True

    def do_GET(self):
        url = urllib.parse.urlsplit(self.path)
        route = [self.command, *url.path.split("/")[1:]]
        sent = self.rfile.read(int(self.headers.get("Content-Length", 0)))
        with self.server.lock:
            self.server.systems.before_call(route)
            status, answer = self.server.respond(
                route, dict(urllib.parse.parse_qsl(url.query)), json.loads(sent or "{}"))
            body = json.dumps(answer).encode()
            size = self.server.systems.announced_size(route, len(body))
        if size != len(body):
            self.close_connection = True
        try:
            self.send_response(status)
            self.send_header("Content-Length", str(size))
            self.end_headers()
            self.wfile.write(body)
        except ConnectionError:  # A script has killed the command.
            self.close_connection = True

    do_POST = do_PUT = do_GET

    def log_message(self, *_):
        pass


def small_company():
    return Systems([
        line("+15550101", "ann"),
        line("+15550102", "ann", allowance="family"),
        line("+15550103", "bob", "surf", "family"),
        line("+15550104", "cy", "travel"),
        line("+15550105", "di"),
        line("+15550106", "acme"),
        line("+15550107", "acme", "pager"),
    ], {"family": {"minutes": 500, "kilobytes": 1_000_001}})


if __name__ == "__main__":
    small_company().serve(int(sys.argv[1]))
    time.sleep(600)
