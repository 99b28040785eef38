#!/usr/bin/env python3
# On the built server, one account writes all that the limits allow in threads of its own, and the
# artist removes it in one call.
import sys

sys.dont_write_bytecode = True
from helpers.forum import LONGEST_COMMENT, NIGHT, changes_for, published
from helpers.server import server, signed_in


def main():
    whole = {"top": 0, "left": 0, "bottom": 14, "right": 14}

    with server("sari"):
        puzzle = published(signed_in("sari"), "Night", NIGHT)

    with server("ayu"):
        sari, ayu = signed_in("sari"), signed_in("ayu")
        ayu("solving/save_marks", id=puzzle, changes=changes_for(NIGHT))

        def full_thread():
            thread = ayu("threads/start", puzzle_id=puzzle, area=whole, text=LONGEST_COMMENT)
            for i in range(99):
                answered_id = thread if i % 2 else None
                ayu("comments/reply", thread_id=thread, text=LONGEST_COMMENT, answered_id=answered_id)
            posts = ayu("comments/list", thread_id=thread)
            assert sum(it["body"]["readable"].get("answered_id") == thread for it in posts) == 49
            return thread

        ayu("comments/remove_own", thread_id=full_thread())
        threads = [full_thread() for _ in range(20)]
        sari("comments/reply", thread_id=threads[7], text="Please stop.")
        sari("comments/remove_all", thread_id=threads[0], id=threads[0])

    with server("sari"):
        sari = signed_in("sari")
        left = sari("threads/list", puzzle_id=puzzle)
        assert [(it["id"], it["comment_count"]) for it in left] == [(threads[7], 1)], left
        assert left[0]["preview"]["gist"] == {"words": "Please stop."}
        assert sari("solving/finishers", id=puzzle)["count"] == 1


if __name__ == "__main__":
    main()
