"""Starts the built server, and calls it as the master, for the scripts here and in slow/."""
import json
import os
import subprocess
import time
import urllib.error
import urllib.request

LOGIN = {"name": "maalem", "password": "a long password"}
token = None


def call(method, path, body=None, status=200, key=None):
    data = None if body is None else json.dumps(body).encode()
    request = urllib.request.Request(os.environ["URL"] + path, data, method=method)
    request.add_header("content-type", "application/json")
    if token:
        request.add_header("authorization", "Bearer " + token)
    if key:
        request.add_header("idempotency-key", key)
    started = time.monotonic()
    try:
        reply = urllib.request.urlopen(request, timeout=300)
    except urllib.error.HTTPError as refusal:
        reply = refusal
    text = reply.read()
    seconds = time.monotonic() - started
    if seconds > 0.2:
        print(f"{method} {path}: {seconds:.1f} s, {len(text)} bytes", flush=True)
    assert reply.status == status, (path, reply.status, text[:300])
    return json.loads(text) if "json" in reply.headers.get("content-type", "") else text


def run(script):
    global token
    settings = {"MASTER_NAME": LOGIN["name"], "MASTER_PASSWORD": LOGIN["password"]}
    with open("server.log", "w") as log:
        server = subprocess.Popen(
            [os.environ["PROGRAM"]], env=os.environ | settings, stdout=subprocess.PIPE, stderr=log
        )
    try:
        assert server.stdout.readline(), "the server didn't start"
        token = call("POST", "/login", LOGIN)["token"]
        script()
    finally:
        server.terminate()
        server.wait()
