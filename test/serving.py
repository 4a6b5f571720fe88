"""Starts and calls the built server, for the scripts beside this file."""
import collections, json, os, subprocess, time, urllib.request

TOKEN = "a-long-token-for-the-script"
BUDGET, BATCH = 10_000, 1_000
slowest = collections.defaultdict(float)


class Server:
    """Runs the server on new data during a `with` block, and then prints each route's slowest call."""

    def __init__(self, title):
        self.title = title

    def __enter__(self):
        self.start()
        return self

    def __exit__(self, *_):
        self.kill()
        print(f"{self.title}:", {route: round(took, 2) for route, took in slowest.items()})
        slowest.clear()

    def start(self):
        data = self.title.replace(" ", "-")
        settings = {**os.environ, "KEEPER_TOKENS": f"keeper:{TOKEN}", "DATA": data}
        self.process = subprocess.Popen([os.environ["PROGRAM"]], env=settings, stdout=subprocess.PIPE)
        assert self.process.stdout.readline(), "the server didn't start"

    def stop(self):
        self.process.terminate()
        assert self.process.wait(30) == 0

    def kill(self):
        self.process.kill()
        self.process.wait()

    def crash_and_restart(self):
        self.kill()
        self.start()


def call(method, path, body=None, token=TOKEN):
    headers = {"Authorization": f"Bearer {token}", "Content-Type": "application/json"}
    data = None if body is None else json.dumps(body).encode()
    request = urllib.request.Request(os.environ["URL"] + path, data, headers, method=method)
    began = time.monotonic()
    with urllib.request.urlopen(request, timeout=60) as reply:
        answer = None if reply.status == 204 else json.load(reply)
    route = f"{method} /{path.partition('?')[0].split('/')[1]}"
    slowest[route] = max(slowest[route], time.monotonic() - began)
    return answer


def send_batches(path, field, items):
    for at in range(0, len(items), BATCH):
        assert call("POST", path, {field: items[at:at + BATCH]})["refused"] == []
