"""Starts the built server for a script, and calls it as its glazier."""
import http.cookiejar
import json
import os
import subprocess
import time
import urllib.request

URL = os.environ["URL"]
EMAIL, PASSWORD = "gil@example.com", "a-long-password"
cookies = http.cookiejar.CookieJar()
browser = urllib.request.build_opener(
    urllib.request.ProxyHandler({}), urllib.request.HTTPCookieProcessor(cookies)
)


def call(export, **arguments):
    headers = {"content-type": "application/json", "origin": URL}
    request = urllib.request.Request(f"{URL}/_calls/{export}", json.dumps(arguments).encode(), headers)
    return json.loads(browser.open(request, timeout=60).read() or "null")


def start():
    settings = dict(os.environ, ADMIN_EMAIL=EMAIL, ADMIN_PASSWORD=PASSWORD)
    server = subprocess.Popen([os.environ["PROGRAM"]], env=settings, stderr=subprocess.DEVNULL)
    for _ in range(300):
        try:
            browser.open(f"{URL}/healthz", timeout=5)
            return server
        except OSError:
            time.sleep(0.1)
    server.kill()
    raise SystemExit("The server didn't start.")


def sign_in():
    call("account/sign_in", email=EMAIL, password=PASSWORD)
