"""Starts the built server and calls it, for the scripts in this folder."""
import contextlib
import csv
import io
import json
import os
import subprocess
import time
import urllib.error
import urllib.request

SETUP_CODE = "the setup code for this script"
PASSWORD = "a password for this script"


@contextlib.contextmanager
def serving():
    environment = {**os.environ, "SETUP_CODE": SETUP_CODE}
    with subprocess.Popen(os.environ["PROGRAM"], env=environment, stdout=subprocess.PIPE) as server:
        try:
            assert server.stdout.readline().startswith(b"ready")
            yield
        finally:
            server.terminate()


def call(method, path, token, body=None, expect=200):
    headers = {"authorization": f"Bearer {token}"} if token else {}
    if body is not None:
        headers["content-type"] = "text/csv" if isinstance(body, str) else "application/json"
        body = (body if isinstance(body, str) else json.dumps(body)).encode()
    request = urllib.request.Request(os.environ["URL"] + path, body, headers, method=method)
    began = time.monotonic()
    try:
        reply = urllib.request.urlopen(request, timeout=120)
    except urllib.error.HTTPError as refusal:
        reply = refusal
    text = reply.read().decode()
    took = time.monotonic() - began
    if took > 0.2:
        print(f"{took:.1f} s: {method} {path}")
    assert reply.status == expect, (method, path, reply.status, text[:300])
    if reply.status == 204:
        return None
    if "csv" in reply.headers["content-type"]:
        return list(csv.DictReader(io.StringIO(text)))
    return json.loads(text)


def sql(statement):
    command = ["psql", "-XAt", "-d", os.environ["DATABASE_URL"], "-c", statement]
    return subprocess.run(command, check=True, stdout=subprocess.PIPE, text=True).stdout.strip()


def set_up_lab(name):
    """Returns the tokens of a new lab's manager and ship. Every lab uses the same codes."""
    lab = {"setup_code": SETUP_CODE, "lab": name, "name": name, "password": PASSWORD}
    manager = call("POST", "/labs", None, lab, 201)["token"]
    call("POST", "/cruises", manager, {"code": "jan"}, 201)
    call("POST", "/vessels", manager, {"code": "tern"}, 201)
    key = call("POST", "/vessels/tern/keys", manager, {"label": "ctd", "password": PASSWORD}, 201)
    return manager, key["key"]
