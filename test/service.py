"""Starts the built server for the scripts beside this file, and calls it as an admin."""
import contextlib
import json
import os
import subprocess
import time
import urllib.error
import urllib.request

TOKEN = "the-admin-token-for-this-script"
PORT = int(os.environ["PORT"])


@contextlib.contextmanager
def running(port=PORT):
    settings = {**os.environ, "ADMIN_TOKEN": TOKEN, "PORT": str(port)}
    server = subprocess.Popen([os.environ["PROGRAM"]], env=settings)
    try:
        wait_until_up(port)
        yield
    finally:
        server.terminate()
        server.wait()


def wait_until_up(port):
    for _ in range(300):
        try:
            return urllib.request.urlopen(f"http://127.0.0.1:{port}/healthz", timeout=5)
        except OSError:
            time.sleep(0.1)
    raise SystemExit("the server didn't start")


def ask(path, body=None, status=200, port=PORT):
    """Posts the body, if there is one. The reply has to have that status, and come within 30 s."""
    request = urllib.request.Request(
        f"http://127.0.0.1:{port}{path}",
        data=None if body is None else json.dumps(body).encode(),
        headers={"Authorization": f"Bearer {TOKEN}", "Content-Type": "application/json"},
    )
    began = time.monotonic()
    try:
        reply = urllib.request.urlopen(request, timeout=30)
    except urllib.error.HTTPError as refusal:
        reply = refusal
    text = reply.read()
    assert reply.status == status, (path, reply.status, text[:200])
    if (seconds := time.monotonic() - began) > 0.2:
        print(f"{path[:100]}: {seconds:.1f} s", flush=True)
    return json.loads(text)
