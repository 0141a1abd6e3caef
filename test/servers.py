"""Stand-ins for both servers, written from API.md.

To try the program on a sample closure: python3 test/servers.py PROGRAM C1
"""
import datetime
import http.server
import json
import os
import subprocess
import sys
import threading

MIDNIGHT = datetime.datetime.now(datetime.timezone.utc).replace(hour=0, minute=0, second=0, microsecond=0)


def period(day, start, end):
    """Hours of a day that's counted from today."""
    at = lambda hour: (MIDNIGHT + datetime.timedelta(days=day, hours=hour)).isoformat()
    return {"start": at(start), "end": at(end)}


def session(id, time, **changes):
    return {
        "id": id, "room": "Garden Room", "time": time, "is_open": True,
        "free_tables": 1, "free_seats": 4, "allows_children": True, "access": [], **changes,
    }


def visit(number, name, children=0, **changes):
    closed = session("S0", period(2, 14, 16), room="Main Hall", is_open=False)
    adult = {"id": f"P{number}", "is_child": False, "accompanied_by": None}
    young = [{"id": f"P{number}.{n}", "is_child": True, "accompanied_by": adult["id"]} for n in range(children)]
    return {
        "id": f"V{number}", "version": 1, "moves": 0, "status": "confirmed", "session": closed,
        "original": {"session": closed["id"], "start": closed["time"]["start"]},
        "resident": f"R{number}", "allowance": {"id": f"A{number}", "valid": period(0, 0, 24 * 60)},
        "contact": {"name": name, "phone": f"+447700900{number:03}"}, "visitors": [adult, *young],
        "access_needs": [], "availability": [period(0, 0, 24 * 60)], "busy": [],
        "journey_minutes": 30, "times_canceled": 0, **changes,
    }


class Servers:
    def __init__(self, visits, sessions):
        self.visits = {each["id"]: each for each in visits}
        self.sessions = {each["id"]: each for each in sessions}
        self.messages = {}
        self.writes = 0

    def answer(self, method, path, token, body):
        self.writes += method != "GET"
        match method, path.split("/")[1:], token:
            case "GET", ["closures", "C1"], "Bearer bookings-token":
                visits, sessions = list(self.visits.values()), list(self.sessions.values())
                return 200, {"time_zone": "Europe/London", "visits": visits, "sessions": sessions}
            case "GET", ["closures", "C1", "visits", id], "Bearer bookings-token":
                return 200, self.visits[id]
            case "POST", ["closures", "C1", "visits", id, "move"], "Bearer bookings-token":
                return self.move(self.visits[id], self.sessions[body["session"]], body), {}
            case "PUT", ["messages", id], "Bearer messages-token":
                self.messages.setdefault(id, body)
                return 200, {"status": "delivered", **self.messages[id]}
            case "GET", ["messages", id], "Bearer messages-token" if id in self.messages:
                return 200, {"status": "delivered", **self.messages[id]}
        return 404, {}

    def move(self, visit, session, asked):
        assert asked["allowance"] == visit["allowance"]["id"]
        assert asked["visitors"] == [visitor["id"] for visitor in visit["visitors"]]
        seats = len(asked["visitors"])
        if asked["version"] != visit["version"] or session["free_tables"] < 1 or session["free_seats"] < seats:
            return 409
        session["free_tables"] -= 1
        session["free_seats"] -= seats
        visit.update(session=session, version=visit["version"] + 1, moves=visit["moves"] + 1)
        return 200

    def run(self, command, **options):
        """Serves on the loopback address for as long as the command runs."""
        answer, lock = self.answer, threading.Lock()

        class Handler(http.server.BaseHTTPRequestHandler):
            def respond(self):
                sent = self.rfile.read(int(self.headers.get("Content-Length", 0)))
                with lock:
                    status, reply = answer(self.command, self.path, self.headers["Authorization"], json.loads(sent or "{}"))
                    body = json.dumps(reply).encode()
                self.send_response(status)
                self.send_header("Content-Length", str(len(body)))
                self.end_headers()
                self.wfile.write(body)

            do_GET = do_POST = do_PUT = respond

            def log_message(self, *_):
                pass

        class Server(http.server.ThreadingHTTPServer):
            request_queue_size = 64

        with Server(("127.0.0.1", 0), Handler) as server:
            threading.Thread(target=server.serve_forever, daemon=True).start()
            url = f"http://127.0.0.1:{server.server_port}"
            settings = {
                "BOOKINGS_URL": url, "BOOKINGS_TOKEN": "bookings-token",
                "MESSAGES_URL": url, "MESSAGES_TOKEN": "messages-token",
            }
            try:
                return subprocess.run(command, env={**os.environ, **settings}, text=True, timeout=300, **options)
            finally:
                server.shutdown()


def sample():
    return Servers(
        [
            visit(1, "Ann Lee", children=2, journey_minutes=240),
            visit(2, "Bo Okafor", times_canceled=1, access_needs=["step_free"]),
            visit(3, "Cy Marsh"),
        ],
        [session("S1", period(4, 14, 16), access=["step_free"]), session("S2", period(5, 10, 12))],
    )


if __name__ == "__main__":
    sys.exit(sample().run(sys.argv[1:]).returncode)
