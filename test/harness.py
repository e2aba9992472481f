"""What the scripts in this folder share."""
import json
import os
import subprocess
import time
import urllib.error
import urllib.request

PASSWORD = "a long password"
slowest = {}


def start():
    settings = dict(os.environ, ADMIN_NAME="root", ADMIN_PASSWORD=PASSWORD)
    server = subprocess.Popen([os.environ["PROGRAM"]], env=settings, stdout=subprocess.PIPE)
    assert server.stdout.readline(), "the server didn't start"
    return server


def call(token, route, body=None, at="", status=200):
    """Sends a request, with `at` in place of the route's `*`."""
    method, path = route.replace("*", at).split()
    headers = {"content-type": "application/json"}
    if token:
        headers["authorization"] = f"Bearer {token}"
    data = None if body is None else json.dumps(body).encode()
    request = urllib.request.Request(os.environ["URL"] + path, data, headers, method=method)
    began = time.monotonic()
    try:
        reply = urllib.request.build_opener(urllib.request.ProxyHandler({})).open(request, timeout=60)
    except urllib.error.HTTPError as refusal:
        reply = refusal
    text = reply.read()
    slowest[route] = max(slowest.get(route, 0), time.monotonic() - began)
    assert reply.status == status, (route, reply.status, text[:200])
    return json.loads(text) if text else None


def log_in(name):
    return call(None, "POST /login", {"name": name, "password": PASSWORD})["token"]


def sign_in():
    """Returns the admin's token, and the key of a new build machine."""
    root = log_in("root")
    return root, call(root, "POST /machines", {"label": "farm"}, status=201)["key"]


def report(machine, build, combinations, score, status=200):
    results = [{"combination": each, "score": score} for each in combinations]
    return call(machine, "POST /builds/*/results", {"results": results}, str(build), status)


def batch(gpu, driver="d" * 64, width=64):
    """The 1,000 combinations on one graphics card."""
    return [
        {"scene": f"{scene:0{width}}", "gpu": f"{gpu:0{width}}", "driver": driver, "quality": "q" * width}
        for scene in range(1000)
    ]


def print_times():
    for route, seconds in slowest.items():
        print(f"{seconds:6.2f} s  {route}")
