"""Starts and calls the built server, for the scripts beside this file."""
import collections, json, os, subprocess, time, urllib.request

TOKEN = "a-long-token-for-the-script"
BUDGET, BATCH = 10_000, 1_000
slowest = collections.defaultdict(float)


def start(data):
    settings = {**os.environ, "KEEPER_TOKENS": f"keeper:{TOKEN}", "DATA": data}
    server = subprocess.Popen([os.environ["PROGRAM"]], env=settings, stdout=subprocess.PIPE)
    assert server.stdout.readline(), "the server didn't start"
    return server


def call(method, path, body=None, token=TOKEN):
    headers = {"Authorization": f"Bearer {token}", "Content-Type": "application/json"}
    data = None if body is None else json.dumps(body).encode()
    request = urllib.request.Request(os.environ["URL"] + path, data, headers, method=method)
    began = time.monotonic()
    with urllib.request.urlopen(request, timeout=60) as reply:
        answer = None if reply.status == 204 else json.load(reply)
    route = f"{method} /{path.partition('?')[0].split('/')[1]}"
    slowest[route] = max(slowest[route], time.monotonic() - began)
    return answer


def send_batches(path, field, items):
    for at in range(0, len(items), BATCH):
        assert call("POST", path, {field: items[at:at + BATCH]})["refused"] == []
