#!/usr/bin/env python3
# The built server draws a visit's first screen, which no scene does. Its expected times have to go
# by the server's clock, though the page's TimeKeeper doesn't run there.
import http.cookiejar, json, os, re, subprocess, time, urllib.error, urllib.request

SITE = f"http://127.0.0.1:{os.environ['PORT']}"
EMAIL, PASSWORD = "admin@example.com", "a-long-password"
browser = urllib.request.build_opener(
    urllib.request.ProxyHandler({}), urllib.request.HTTPCookieProcessor(http.cookiejar.CookieJar())
)


def fetch(path, body=None):
    headers = {"Content-Type": "application/json"} if body else {"Accept": "text/html"}
    return browser.open(urllib.request.Request(SITE + path, body, headers), timeout=60).read()


def call(export, **arguments):
    return json.loads(fetch(f"/_calls/{export}", json.dumps(arguments).encode()) or "null")


def sign_in():
    for _ in range(300):
        try:
            return call("account/sign_in", email=EMAIL, password=PASSWORD)
        except urllib.error.URLError:
            time.sleep(0.1)
    raise SystemExit("the server didn't start")


def in_taiwan(seconds):
    return time.strftime("%H:%M", time.gmtime(seconds + 8 * 3600))


def run():
    sign_in()
    id = call("rehearsal/create")

    # Eight Generals was due to leave six minutes ago, so it's expected a walk from now. A busy
    # server sends a screen undrawn, and then it's asked again.
    for _ in range(20):
        asked = time.time()
        text = re.sub("<[^>]*>", "", fetch(f"/processions/{id}").decode())
        if shown := re.search(r"Rites\s*Expected at Xingji Temple at (\d\d:\d\d)", text):
            right = [in_taiwan(at + 10 * 60) for at in [asked, time.time()]]
            assert shown[1] in right, (shown[1], right)
            return
    raise SystemExit("the server drew no expected time")


environment = {**os.environ, "ADMIN_EMAIL": EMAIL, "ADMIN_PASSWORD": PASSWORD}
with open("server.log", "w") as log:
    server = subprocess.Popen([os.environ["PROGRAM"]], env=environment, stdout=log, stderr=log)
    try:
        run()
    finally:
        server.kill()
        server.wait()
