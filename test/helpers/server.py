# Starts the built server, and calls it as the page would.
import contextlib, http.client, json, os, subprocess, time, uuid

PORT = int(os.environ["PORT"])


@contextlib.contextmanager
def server(admin):
    """Adds `admin` as it starts, which gives a script an account without any mail."""
    settings = {"ADMIN_EMAIL": f"{admin}@example.com", "ADMIN_PASSWORD": "a-password"}
    process = subprocess.Popen(
        [os.environ["PROGRAM"]], env=os.environ | settings, stderr=subprocess.DEVNULL
    )
    try:
        yield
    finally:
        process.kill()
        process.wait()


def signed_in(name):
    """Returns a function that calls a route as this person."""
    connection = http.client.HTTPConnection("127.0.0.1", PORT, timeout=60)
    for _ in range(600):
        with contextlib.suppress(ConnectionRefusedError):
            connection.connect()
            break
        time.sleep(0.1)

    cookies = []

    def call(route, **arguments):
        headers = {
            "content-type": "application/json",
            "cookie": "; ".join(cookies),
            "idempotency-key": str(uuid.uuid4()),
        }
        body = json.dumps(arguments, ensure_ascii=False).encode()
        connection.request("POST", f"/_calls/{route}", body, headers)
        reply = connection.getresponse()
        text = reply.read()
        assert reply.status == 200, (route, reply.status, text)
        cookies.extend(line.split(";")[0] for line in reply.headers.get_all("set-cookie", []))
        return json.loads(text)

    call("account/sign_in", email=f"{name}@example.com", password="a-password")
    return call
