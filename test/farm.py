"""Starts the built server and calls it, for the scripts here and in slow/."""
import contextlib
import datetime
import json
import os
import subprocess
import time
import urllib.request

TODAY = datetime.datetime.now(datetime.timezone.utc).date()
FARMER = {"email": "farmer@example.com", "password": "a-password"}
SITE = os.environ["URL"].rstrip("/")


class Browser:
    def __init__(self):
        self.open = urllib.request.build_opener(
            urllib.request.ProxyHandler({}), urllib.request.HTTPCookieProcessor()
        ).open

    def call(self, export, **arguments):
        headers = {"content-type": "application/json", "origin": SITE}
        body = json.dumps(arguments).encode()
        request = urllib.request.Request(f"{SITE}/_calls/{export}", body, headers)
        with self.open(request, timeout=60) as reply:
            return json.load(reply)

    def get(self, path):
        with self.open(f"{SITE}{path}", timeout=60) as reply:
            return reply.read().decode()


def wait_until_serving():
    for _ in range(300):
        with contextlib.suppress(OSError):
            return Browser().get("/healthz")
        time.sleep(0.1)
    raise TimeoutError("the server didn't start")


@contextlib.contextmanager
def server(data, log=subprocess.DEVNULL):
    """Gives the farmer's browser, and ends by killing the server. Mail is written to `log`."""
    settings = {
        "DATA": data,
        "SMTP": "log",
        "ADMIN_EMAIL": FARMER["email"],
        "ADMIN_PASSWORD": FARMER["password"],
    }
    output = {"stdout": log, "stderr": log}
    with subprocess.Popen([os.environ["PROGRAM"]], env=os.environ | settings, **output) as process:
        try:
            wait_until_serving()
            farmer = Browser()
            farmer.call("account/sign_in", **FARMER)
            yield farmer
        finally:
            process.kill()


def day(from_today):
    return str(TODAY + datetime.timedelta(days=from_today))
