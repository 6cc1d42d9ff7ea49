"""Starts the built server and calls it, for the scripts in this folder."""
import contextlib, json, os, subprocess, time, urllib.error, urllib.request

TOKEN = "a-token-for-this-script"
PRODUCTS = [f"grade-{n:02}-".ljust(40, "x") for n in range(32)]

# Building a reply takes about four times its size, so this keeps far from a request's 256 MiB.
LARGEST_REPLY = 20_000_000


def call(method, path, body=None, status=None, quiet=False, token=TOKEN):
    data = None if body is None else json.dumps(body).encode()
    headers = {"Authorization": f"Bearer {token}", "Content-Type": "application/json"}
    request = urllib.request.Request(os.environ["URL"] + path, data, headers, method=method)
    started = time.monotonic()
    try:
        reply = urllib.request.urlopen(request, timeout=60)
    except urllib.error.HTTPError as refusal:
        reply = refusal
    text = reply.read()
    if not quiet:
        print(f"{time.monotonic() - started:6.2f} s {len(text):9} bytes  {method} {path}", flush=True)
    assert reply.status == status if status else reply.status < 300, (path, reply.status, text)
    assert len(text) <= LARGEST_REPLY, f"{path} sent {len(text)} bytes"
    return json.loads(text) if text.startswith((b"{", b"[")) else None


def wait_until_up():
    for _ in range(600):
        try:
            return call("GET", "/healthz", quiet=True)
        except (OSError, AssertionError):
            time.sleep(0.1)
    raise SystemExit("the server didn't start")


@contextlib.contextmanager
def serving():
    """Runs the server with as many products as it may have. Yields a shipper's id."""
    with open("server.log", "w") as log:
        server = subprocess.Popen([os.environ["PROGRAM"]], env={**os.environ, "ADMIN_TOKEN": TOKEN}, stderr=log)
    try:
        wait_until_up()
        for product in PRODUCTS:
            call("POST", "/products", {"name": product}, quiet=True)
        yield call("POST", "/accounts", {"name": "shipper", "role": "shipper"}, quiet=True)["id"]
    finally:
        server.terminate()
        server.wait()

    # Even if its request was answered, slow work in a transaction kept a connection from the others.
    with open("server.log") as log:
        assert "idle for longer than its limit" not in log.read(), "a transaction was left idle"
