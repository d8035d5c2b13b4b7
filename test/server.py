"""Starts the built server, and calls it as the page would."""
import contextlib
import http.cookiejar
import json
import os
import re
import subprocess
import time
import urllib.request
import uuid
from pathlib import Path

URL = os.environ["URL"]
PASSWORD = "a-long-password"


class Client:
    def __init__(self):
        self.jar = http.cookiejar.CookieJar()
        cookies = urllib.request.HTTPCookieProcessor(self.jar)
        self.opener = urllib.request.build_opener(cookies, urllib.request.ProxyHandler({}))

    def call(self, export, **arguments):
        headers = {
            "content-type": "application/json",
            "origin": URL,
            "idempotency-key": str(uuid.uuid4()),
        }
        body = json.dumps(arguments).encode()
        request = urllib.request.Request(f"{URL}/_calls/{export}", body, headers)
        try:
            return json.loads(self.opener.open(request, timeout=60).read() or "null")
        except urllib.error.HTTPError as refusal:
            raise SystemExit(f"{export}: {refusal.code} {refusal.read().decode()}")


def wait_for(look):
    for _ in range(600):
        try:
            if found := look():
                return found
        except OSError:
            pass
        time.sleep(0.05)
    raise SystemExit("The server took too long.")


def signed_in(email):
    client = Client()
    client.call("account/sign_in", email=email, password=PASSWORD)
    return client


def invite(admin, number):
    email = f"family{number}@example.com"
    admin.call("people/invite", name=f"Family {number}", email=email, role="family")
    codes = wait_for(lambda: re.findall(r"/reset#([\w-]+)", Path("log").read_text())[number:])
    Client().call("reset/set_password", code=codes[0], password=PASSWORD)
    return signed_in(email)


@contextlib.contextmanager
def running():
    settings = {"ADMIN_EMAIL": "admin@example.com", "ADMIN_PASSWORD": PASSWORD, "SMTP": "log"}
    with open("log", "w") as log:
        server = subprocess.Popen(
            [os.environ["PROGRAM"]], env=os.environ | settings, stdout=log, stderr=log
        )
    try:
        wait_for(lambda: Client().opener.open(f"{URL}/healthz"))
        yield
    finally:
        server.terminate()
        server.wait()
