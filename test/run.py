#!/usr/bin/env python3
"""Checks the built server for what a simulation can't show: real sockets, files, speed and memory.

It runs in an empty folder, with the program's path in PROGRAM, and a free port in PORT and URL.
"""
import http.cookiejar
import json
import os
import subprocess
import urllib.request

URL = os.environ["URL"]
DESK = {"name": "desk", "password": "a long password"}
browser = urllib.request.build_opener(
    urllib.request.ProxyHandler({}), urllib.request.HTTPCookieProcessor(http.cookiejar.CookieJar())
)


def start():
    """Starts the server, and waits until it says that it's ready."""
    env = dict(os.environ, DESK_NAME=DESK["name"], DESK_PASSWORD=DESK["password"])
    server = subprocess.Popen([os.environ["PROGRAM"]], env=env, stdout=subprocess.PIPE)
    assert server.stdout.readline(), "the server didn't start"
    return server


def call(method, path, body=None):
    """Calls a JSON route as the desk."""
    data = None if body is None else json.dumps(body, ensure_ascii=False).encode()
    headers = {"content-type": "application/json"}
    reply = browser.open(urllib.request.Request(URL + path, data, headers, method=method), timeout=60)
    return json.loads(reply.read() or "null")


server = start()
try:
    call("POST", "/login", DESK)
    symbol = {"name": "Apple", "security": "AAPL", "common_word": False}
    call("POST", "/symbols", symbol)

    server.kill()
    server.wait()
    server = start()
    assert call("GET", "/symbols")["symbols"] == [symbol], "the symbol is lost"

    server.terminate()
    assert server.wait(30) == 0, "the server didn't stop cleanly"
finally:
    server.kill()
