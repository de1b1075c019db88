"""What the scripts share: two copies of the built program on one database, and calls to them."""
import json
import os
import shutil
import subprocess
import sys
import time
import urllib.error
import urllib.request

TOKEN = "a postmaster's token for this script"
PORTS = [int(os.environ["PORT"]), int(os.environ["PORT"]) + 1]


def call(method, path, body=None, copy=0, key=None):
    headers = {"authorization": f"Bearer {TOKEN}", "content-type": "application/json"}
    request = urllib.request.Request(
        f"http://127.0.0.1:{PORTS[copy]}{path}",
        method=method,
        data=None if body is None else json.dumps(body).encode(),
        headers=headers if key is None else headers | {"idempotency-key": key},
    )
    started = time.monotonic()
    try:
        reply = urllib.request.urlopen(request, timeout=60)
    except urllib.error.HTTPError as refusal:
        reply = refusal
    text = reply.read()
    print(f"{method} {path}: {reply.status}, {len(text)} bytes, {time.monotonic() - started:.2f} s")
    return reply.status, text


def ask(method, path, body=None, copy=0, key=None):
    status, text = call(method, path, body, copy, key)
    assert status in (200, 201), text
    return json.loads(text)


def run_sql(statements):
    psql = ["psql", "-q", "-v", "ON_ERROR_STOP=1", os.environ["DATABASE_URL"]]
    subprocess.run(psql, input=statements.encode(), check=True)


def wait_until_up(copy):
    for _ in range(300):
        try:
            if call("GET", "/healthz", copy=copy)[0] == 200:
                return
        except OSError:
            pass
        time.sleep(0.1)
    sys.exit("the server didn't start")


def norwegian_date():
    return ask("GET", "/households/1/whereabouts")["on"]


def load_of(loading_list):
    return {
        "landing_id": loading_list["landing_id"],
        "arrives_on": loading_list["arrives_on"],
        "item_ids": [item["id"] for item in loading_list["items"]],
    }


def with_two_copies(script):
    if not shutil.which("psql"):
        with open(os.environ["SKIP_FILE"], "w") as skip:
            skip.write("psql isn't installed")
        return

    servers = [
        subprocess.Popen(
            [os.environ["PROGRAM"]],
            env={**os.environ, "PORT": str(port), "POSTMASTER_TOKEN": TOKEN},
        )
        for port in PORTS
    ]
    try:
        for copy in (0, 1):
            wait_until_up(copy)
        script()
    finally:
        for server in servers:
            server.terminate()
            server.wait()
