"""Starts the built server and calls it, for the scripts in test/ and slow/."""
import http.client
import json
import os
import subprocess
import time
from contextlib import contextmanager
from decimal import Decimal

PORTS = [int(os.environ["PORT"]), int(os.environ["PORT"]) + 1]
PASSWORD = "a password for this test"


def send(method, path, token=None, body=None, port=PORTS[0], timeout=60):
    headers = {"content-type": "application/json"}
    if token:
        headers["authorization"] = f"Bearer {token}"
    connection = http.client.HTTPConnection("127.0.0.1", port, timeout=timeout)
    try:
        connection.request(method, path, body and json.dumps(body, separators=(",", ":")), headers)
        reply = connection.getresponse()
        return reply.status, reply.read().decode()
    finally:
        connection.close()


def call(expected, *request, **options):
    status, text = send(*request, **options)
    assert status == expected, (request[:2], status, text)
    return json.loads(text, parse_float=Decimal)


def add_spindle(admin, name):
    call(201, "POST", "/spindles", admin, {"name": name})
    return call(201, "POST", f"/spindles/{name}/keys", admin, {"password": PASSWORD})["key"]


def run_sql(statements):
    subprocess.run(["psql", "-q", os.environ["DATABASE_URL"], "-c", statements], check=True)


def wait_until_up(port):
    for _ in range(600):
        try:
            if send("GET", "/healthz", port=port)[0] == 200:
                return
        except OSError:
            pass
        time.sleep(0.1)
    raise AssertionError("the server didn't start")


@contextmanager
def running_server(copies=1):
    """Gives the admin's token. Each copy listens on one of PORTS, and logs to the current folder."""
    settings = {**os.environ, "ADMIN_NAME": "root", "ADMIN_PASSWORD": PASSWORD}
    servers = []
    try:
        for port in PORTS[:copies]:
            with open(f"server-{port}.log", "w") as log:
                servers.append(
                    subprocess.Popen([os.environ["PROGRAM"]], env={**settings, "PORT": str(port)}, stderr=log)
                )
            wait_until_up(port)
        yield call(200, "POST", "/login", None, {"name": "root", "password": PASSWORD})["token"]
    finally:
        for server in servers:
            server.terminate()
            server.wait()
