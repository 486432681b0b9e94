"""What the scripts share. They need PROGRAM, PORT and an empty database in DATABASE_URL."""
import contextlib
import datetime
import json
import os
import subprocess
import sys
import time
import urllib.request

ADMIN = "the admin's token for scripts"
URL = f"http://127.0.0.1:{os.environ['PORT']}"
TODAY = datetime.datetime.now(datetime.timezone.utc).date()


def day(offset):
    return str(TODAY + datetime.timedelta(days=offset))


def call(token, method, path, body=None):
    headers = {"authorization": f"Bearer {token}", "content-type": "application/json"}
    data = None if body is None else json.dumps(body).encode()
    request = urllib.request.Request(URL + path, data, headers, method=method)
    with urllib.request.urlopen(request, timeout=300) as reply:
        return json.load(reply)


def timed(token, path, body=None):
    started = time.monotonic()
    reply = call(token, "GET" if body is None else "POST", path, body)
    print(f"{time.monotonic() - started:.2f} s for {path}")
    return reply


def wait_until_ready():
    for _ in range(600):
        try:
            return urllib.request.urlopen(URL + "/healthz").close()
        except OSError:
            time.sleep(0.1)
    sys.exit("the server didn't start")


@contextlib.contextmanager
def serving():
    server = subprocess.Popen([os.environ["PROGRAM"]], env={**os.environ, "ADMIN_TOKEN": ADMIN})
    try:
        wait_until_ready()
        yield
    finally:
        server.terminate()
        server.wait()


def sign_up(name):
    """Returns the new account's token."""
    account = call(ADMIN, "POST", "/accounts", {"name": name})["id"]
    return call(ADMIN, "POST", f"/accounts/{account}/token", {})["token"]


def run_sql(statements):
    """Returns what they select, with a line for each row."""
    psql = ["psql", "-qAt", "-v", "ON_ERROR_STOP=1", os.environ["DATABASE_URL"]]
    return subprocess.run(psql, check=True, text=True, input=statements, stdout=subprocess.PIPE).stdout


def check_no_deadlock():
    """A deadlock would only delay a request, so this asks the database whether there was one."""
    assert int(run_sql("select deadlocks from pg_stat_database where datname = current_database()")) == 0
