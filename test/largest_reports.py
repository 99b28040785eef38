#!/usr/bin/env python3
# On the built server, each of many accounts has all the reports waiting that the limits allow, with
# the longest notes on the longest comments, and the artist decides. Pass a number for more accounts.
import sys, time

sys.dont_write_bytecode = True
from helpers.forum import LONGEST_COMMENT, NIGHT, changes_for, published
from helpers.server import server, signed_in

REPORTERS = [f"fan{i}" for i in range(int(sys.argv[1]) if len(sys.argv) > 1 else 12)]
LONGEST_NOTE = "🪑" * 300


def rows(count):
    return {"top": 0, "left": 0, "bottom": count - 1, "right": 14}


def timed(call, route, **arguments):
    began = time.monotonic()
    reply = call(route, **arguments)
    print(f"{route}: {time.monotonic() - began:.3f} s")
    return reply


def main():
    with server("sari"):
        sari = signed_in("sari")
        puzzle = published(sari, "Night", NIGHT)
        thread = sari("threads/start", puzzle_id=puzzle, area=rows(13), text=LONGEST_COMMENT)

    # Each fills their list of settled reports, and then reports four replies and the first comment.
    for name in REPORTERS:
        with server(name):
            fan = signed_in(name)

            def report(thread_id, comment_id):
                ids = {"thread_id": thread_id, "comment_id": comment_id}
                fan("reports/send", **ids, area=rows(14), note=LONGEST_NOTE)

            fan("solving/save_marks", id=puzzle, changes=changes_for(NIGHT[:13]))
            for _ in range(20):
                own = fan("threads/start", puzzle_id=puzzle, area=rows(13), text="Oops")
                report(own, own)
                fan("comments/remove_own", thread_id=own)
            fan("solving/save_marks", id=puzzle, changes=changes_for(NIGHT[:14]))
            for _ in range(4):
                fan("comments/reply", thread_id=thread, text=LONGEST_COMMENT)
            for post in fan("comments/list", thread_id=thread)[-4:]:
                report(thread, post["id"])
            report(thread, thread)

    with server("budi"):
        sari, budi, fan = signed_in("sari"), signed_in("budi"), signed_in(REPORTERS[0])
        budi("solving/save_marks", id=puzzle, changes=changes_for(NIGHT[:13]))
        posts = timed(budi, "comments/list", thread_id=thread)
        assert [post["body"] for post in posts] == [{"held": rows(14)}] * (1 + 4 * len(REPORTERS))
        assert not timed(budi, "threads/list", puzzle_id=puzzle)[0]["has_news"]
        assert timed(budi, "gallery/list")["cards"][0]["new_count"] == 0
        assert len(timed(fan, "reports/mine", puzzle_id=puzzle)) == 25

        answer = {"thread_id": thread, "text": LONGEST_COMMENT, "answered_id": thread}
        timed(fan, "comments/reply", **answer)
        assert timed(fan, "comments/list", thread_id=thread)[-1]["body"]["readable"]["answered_id"] == thread

        assert timed(sari, "deciding/count") == len(posts)
        held = timed(sari, "deciding/list")
        assert [len(it["reports"]) for it in held[:6]] == [1, 1, 1, 1, len(REPORTERS), 1]
        timed(sari, "deciding/remove", seen=held[0]["case"])
        timed(sari, "deciding/dismiss", seen=held[4]["case"])
        timed(sari, "deciding/widen", seen=held[1]["case"])

    with server("sari"):
        assert signed_in("sari")("deciding/count") == 0
        outcomes = [it["outcome"] for it in signed_in(REPORTERS[0])("reports/mine", puzzle_id=puzzle)]
        assert outcomes == ["widened"] * 3 + ["dismissed"] + ["removed"] * 16, outcomes


if __name__ == "__main__":
    main()
