"""Starts the built program and calls it, for the scripts beside this file."""
import contextlib
import http.client
import json
import os
import pathlib
import shutil
import subprocess
import sys
import time
import uuid

ADMIN = "the-admin-token-for-scripts"
PORT = int(os.environ["PORT"])


@contextlib.contextmanager
def running(port=PORT):
    settings = {**os.environ, "PORT": str(port), "ADMIN_TOKEN": ADMIN}
    with open(f"server-{port}.log", "w+") as log:
        server = subprocess.Popen([os.environ["PROGRAM"]], env=settings, stderr=log)
        try:
            wait_until_up(port)
            yield server
        except BaseException:
            log.seek(0)
            print("".join(log.readlines()[-20:]))
            raise
        finally:
            server.terminate()
            server.wait()


def wait_until_up(port):
    for _ in range(600):
        with contextlib.suppress(ConnectionError):
            if send(ADMIN, "GET", "/items", port=port)[0] == 200:
                return
        time.sleep(0.1)
    raise TimeoutError("the server didn't start")


def send(token, method, path, body=None, port=PORT):
    """Returns the status and the JSON of the reply."""
    headers = {"authorization": f"Bearer {token}", "content-type": "application/json"}
    if method == "POST" and path.endswith(("/needs", "/requests", "/deliveries", "/stock-fills")):
        headers["idempotency-key"] = str(uuid.uuid4())
    with contextlib.closing(http.client.HTTPConnection("127.0.0.1", port, timeout=60)) as link:
        link.request(method, path, None if body is None else json.dumps(body), headers)
        reply = link.getresponse()
        return reply.status, json.load(reply)


def get(token, path):
    status, reply = send(token, "GET", path)
    assert status == 200, (path, status, reply)
    return reply


def post(token, path, port=PORT, **body):
    status, reply = send(token, "POST", path, body or None, port)
    assert status in (200, 201), (path, status, reply)
    return reply


def get_all(token, path):
    page = get(token, path)
    items = page["items"]
    while page.get("next"):
        page = get(token, f"{path}?after={page['next']}")
        items += page["items"]
    return items


def add_place(name, kind, office_id=None):
    """Returns its id and its token."""
    place = post(ADMIN, "/places", name=name, kind=kind, office_id=office_id)
    return place["id"], post(ADMIN, f"/places/{place['id']}/token")["token"]


def skip_without_psql():
    if not shutil.which("psql"):
        pathlib.Path(os.environ["SKIP_FILE"]).write_text("it needs psql")
        sys.exit()


def sql(statement):
    command = ["psql", os.environ["DATABASE_URL"], "-qAtc", statement]
    return subprocess.run(command, check=True, stdout=subprocess.PIPE, text=True).stdout.split()
