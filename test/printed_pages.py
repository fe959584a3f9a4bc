#!/usr/bin/env -S python3 -B
"""Prints large halls to PDF and reads each page, since a page test isn't split into pages."""
import base64
import tempfile

from support.chromium import open_tab, serve_site
from support.pdf import page_texts

HOURS = "9:30 to 12:30"


def checkered_hall(rows, benches, name, room="Main Hall", subject="Class", school="Model School"):
    """A full hall of two-seat benches, for two classes whose students all have this name.

    It's as an older page saved it, so it opens with one sitting.
    """
    papers = {id: {"id": id, "name": f"{subject} {id}", "code": f"C{id}", "color": id}
              for id in (6, 7)}
    students = [{"roll": f"{id}/{number:03}", "name": name, "paper": id}
                for id in papers for number in range(rows * benches)]
    layout = {"rows": rows, "benches": benches, "bench_size": 2, "door": "back_left"}
    grid = [[{"paper": 6 + (row + column) % 2} for column in range(2 * benches)]
            for row in range(rows)]
    return {
        "heading": {"school": school, "hours": HOURS},
        "papers": list(papers.items()),
        "students": {student["roll"]: student for student in students},
        "rooms": [{"id": 1, "name": room, "layout": layout, "grid": grid}],
    }


def printed(exam, controls):
    """What the browser's Print gives, in a new browser, after these controls are clicked."""
    with tempfile.TemporaryDirectory(ignore_cleanup_errors=True) as profile:
        with open_tab(profile) as tab:
            tab.visit(address, older_exam=exam)
            for label in controls:
                tab.click(label)
            return base64.b64decode(tab.call("Page.printToPDF", preferCSSPageSize=True)["data"])


def check_named(pages, name):
    for number, page in enumerate(pages, 1):
        assert name.replace(" ", "") in page, f"page {number} of {len(pages)} doesn't name {name}"


def check(exam, controls, times_listed):
    """Every page names the room, and the pages have each student so many times."""
    pages = page_texts(printed(exam, controls))
    check_named(pages, exam["rooms"][0]["name"])
    text = "".join(pages)
    for roll in exam["students"]:
        in_ranges = text.count(f"{roll}–") + text.count(f"–{roll}")
        assert text.count(roll) - in_ranges == times_listed, f"{roll} is lost or repeated"
        assert text.count(roll + exam["students"][roll]["name"].replace(" ", "")) == 1, roll
    return pages


address = serve_site()
check(checkered_hall(20, 5, "Asha Rao"), ["Print"], times_listed=2)

# The largest room, and the longest names that the forms allow for a room and a paper.
long_name = "Venkata Satyanarayana Murthy " * 2 + "Rao"
for exam in [
    checkered_hall(6, 4, long_name),
    checkered_hall(26, 2, "Asha Rao"),
    checkered_hall(26, 10, long_name),
    checkered_hall(26, 2, long_name, room="W" * 40, subject="M" * 58, school="School " * 60),
]:
    check(exam, [], times_listed=2)
    check_named(check(exam, ["Print", "Attendance sheets"], times_listed=1), HOURS)

# A sitting's counts for forty small rooms run over several pages.
exam = checkered_hall(20, 2, "Asha Rao")
bench = checkered_hall(1, 1, "")["rooms"][0]
exam["rooms"] = [{**bench, "id": id, "name": f"Room {id}"} for id in range(1, 41)]
pages = page_texts(printed(exam, ["Print", "Question paper counts"]))
assert len(pages) > 1
check_named(pages, HOURS)
