# The puzzles and the forum that scripts begin with.
import contextlib

from .server import server, signed_in

CHAIR = ["#...", "#...", "####", "#..#", "#..#"]
NIGHT = ["#" * 15] * 15  # The largest picture.
ROW_1 = {"top": 0, "left": 0, "bottom": 0, "right": 3}
MARKS = {"#": "filled", ".": "empty", "?": "blank"}
LONGEST_COMMENT = "🪑" * 2_000


def changes_for(rows):
    return [
        {"square": {"row": row, "column": column}, "mark": MARKS[mark]}
        for row, marks in enumerate(rows)
        for column, mark in enumerate(marks)
    ]


def rename(person, name):
    person("account/rename", change={"was": person("account/my_name"), "now": name})


def drawn(artist, title, rows):
    draft = artist("drafts/begin", details={"title": title, "width": len(rows[0]), "height": len(rows)})
    artist("drafts/paint", id=draft, changes=changes_for(rows))
    return draft


def published(artist, title, rows):
    return artist("publishing/publish", seen=artist("drafts/one", id=drawn(artist, title, rows)))


class Forum:
    """Sari has published the chair, and the others have solved row 1 and talked about it."""

    def __init__(self):
        names = ["Sari", "Ayu", "Budi", "Citra"]
        people = [signed_in(name.lower()) for name in names]
        for person, name in zip(people, names):
            rename(person, name)

        sari, ayu, budi, citra = self.sari, self.ayu, self.budi, self.citra = people
        self.puzzle = published(sari, "Kursi", CHAIR)
        for solver in [ayu, budi, citra]:
            solver("solving/save_marks", id=self.puzzle, changes=changes_for(CHAIR[:1]))

        self.thread = ayu("threads/start", puzzle_id=self.puzzle, area=ROW_1, text="Start with the 1")
        citra("comments/reply", thread_id=self.thread, text="Nice start")


@contextlib.contextmanager
def forum():
    for name in ["ayu", "budi", "citra"]:
        with server(name):
            signed_in(name)

    with server("sari"):
        yield Forum()
