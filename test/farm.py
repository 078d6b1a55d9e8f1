"""Starts the built server and calls it, for the scripts here and in slow/."""
import contextlib
import datetime
import json
import os
import subprocess
import time
import urllib.error
import urllib.request

TODAY = datetime.datetime.now(datetime.timezone.utc).date()
FARMER = {"email": "farmer@example.com", "password": "a-password"}
SITE = os.environ["URL"].rstrip("/")


class Browser:
    def __init__(self):
        self.open = urllib.request.build_opener(
            urllib.request.ProxyHandler({}), urllib.request.HTTPCookieProcessor()
        ).open

    def call(self, export, **arguments):
        headers = {"content-type": "application/json", "origin": SITE}
        body = json.dumps(arguments).encode()
        request = urllib.request.Request(f"{SITE}/_calls/{export}", body, headers)
        with self.open(request, timeout=60) as reply:
            return json.load(reply)

    def get(self, path):
        with self.open(f"{SITE}{path}", timeout=60) as reply:
            return reply.read().decode()


def wait_until_serving():
    for _ in range(300):
        with contextlib.suppress(OSError):
            return Browser().get("/healthz")
        time.sleep(0.1)
    raise TimeoutError("the server didn't start")


@contextlib.contextmanager
def server(data, log=subprocess.DEVNULL):
    """Gives the farmer's browser, and ends by killing the server. Mail is written to `log`."""
    settings = {
        "DATA": data,
        "SMTP": "log",
        "ADMIN_EMAIL": FARMER["email"],
        "ADMIN_PASSWORD": FARMER["password"],
    }
    output = {"stdout": log, "stderr": log}
    with subprocess.Popen([os.environ["PROGRAM"]], env=os.environ | settings, **output) as process:
        try:
            wait_until_serving()
            farmer = Browser()
            farmer.call("account/sign_in", **FARMER)
            yield farmer
        finally:
            process.kill()


def day(from_today):
    return str(TODAY + datetime.timedelta(days=from_today))


def open_season(farmer, bales, ends_on):
    farmer.call("seasons/open", zone="UTC", bales=bales, terms={"ends_on": ends_on, "notice": ""})


def invite_owners(farmer, count):
    """Returns their ids."""
    for n in range(count):
        farmer.call("people/invite", name=f"Owner {n}", email=f"owner{n}@example.com", role="owner")
    return [person["id"] for person in farmer.call("people/list") if person["role"] == "owner"]


def timed(browser, export, **arguments):
    """Makes a call, and prints how long it took."""
    started = time.monotonic()
    reply = browser.call(export, **arguments)
    print(f"{export} took {time.monotonic() - started:.3f} s.")
    return reply


def is_refused(browser, export, **arguments):
    """Whether the server refuses a call as invalid. Any other failure is raised."""
    try:
        browser.call(export, **arguments)
    except urllib.error.HTTPError as refusal:
        assert refusal.code == 400, refusal
        return True
    return False
