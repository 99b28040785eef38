#!/usr/bin/env python3
# On the built server, one account writes all that the limits allow in threads of its own, and the
# artist removes it in one call. Both are admins who are added at startup, so that no mail is needed.
import contextlib, http.client, json, os, subprocess, time, uuid

PORT = int(os.environ["PORT"])
LONGEST_COMMENT = "🪑" * 2_000


@contextlib.contextmanager
def server(admin):
    settings = {"ADMIN_EMAIL": f"{admin}@example.com", "ADMIN_PASSWORD": "a-password"}
    process = subprocess.Popen(
        [os.environ["PROGRAM"]], env=os.environ | settings, stderr=subprocess.DEVNULL
    )
    try:
        yield
    finally:
        process.kill()
        process.wait()


def signed_in(name):
    connection = http.client.HTTPConnection("127.0.0.1", PORT, timeout=60)
    for _ in range(600):
        with contextlib.suppress(ConnectionRefusedError):
            connection.connect()
            break
        time.sleep(0.1)

    cookies = []

    def call(route, **arguments):
        headers = {
            "content-type": "application/json",
            "cookie": "; ".join(cookies),
            "idempotency-key": str(uuid.uuid4()),
        }
        body = json.dumps(arguments, ensure_ascii=False).encode()
        connection.request("POST", f"/_calls/{route}", body, headers)
        reply = connection.getresponse()
        text = reply.read()
        assert reply.status == 200, (route, reply.status, text)
        cookies.extend(line.split(";")[0] for line in reply.headers.get_all("set-cookie", []))
        return json.loads(text)

    call("account/sign_in", email=f"{name}@example.com", password="a-password")
    return call


def main():
    all_filled = [
        {"square": {"row": row, "column": column}, "mark": "filled"}
        for row in range(15)
        for column in range(15)
    ]
    whole = {"top": 0, "left": 0, "bottom": 14, "right": 14}

    with server("sari"):
        sari = signed_in("sari")
        draft = sari("drafts/begin", details={"title": "Night", "width": 15, "height": 15})
        sari("drafts/paint", id=draft, changes=all_filled)
        puzzle = sari("publishing/publish", seen=sari("drafts/one", id=draft))

    with server("ayu"):
        sari, ayu = signed_in("sari"), signed_in("ayu")
        ayu("solving/save_marks", id=puzzle, changes=all_filled)

        def full_thread():
            thread = ayu("threads/start", puzzle_id=puzzle, area=whole, text=LONGEST_COMMENT)
            for i in range(99):
                answered_id = thread if i % 2 else None
                ayu("comments/reply", thread_id=thread, text=LONGEST_COMMENT, answered_id=answered_id)
            posts = ayu("comments/list", thread_id=thread)
            assert sum(it["body"]["readable"].get("answered_id") == thread for it in posts) == 49
            return thread

        ayu("comments/remove_own", thread_id=full_thread())
        threads = [full_thread() for _ in range(20)]
        sari("comments/reply", thread_id=threads[7], text="Please stop.")
        sari("comments/remove_all", thread_id=threads[0], id=threads[0])

    with server("sari"):
        sari = signed_in("sari")
        left = sari("threads/list", puzzle_id=puzzle)
        assert [(it["id"], it["comment_count"]) for it in left] == [(threads[7], 1)], left
        assert left[0]["preview"]["gist"] == {"words": "Please stop."}
        assert sari("solving/finishers", id=puzzle)["count"] == 1


if __name__ == "__main__":
    main()
