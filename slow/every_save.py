#!/usr/bin/env python3
"""A student repeats every kind of save, at its largest, until it's refused, in a class with 40
assignments of three attempts each. Together they have to leave under half of 1 GB, since any 24
hours can have two days' limits. It takes a few minutes. Run it after `stet build`."""
import itertools
import os
import pathlib
import sys
import tempfile

PROJECT = pathlib.Path(__file__).resolve().parent.parent
sys.path.append(str(PROJECT / "test"))
from school import ASSIGNMENTS, is_saved, marksheet, megabytes_on_disk, start_class, with_server


def costliest(characters, count):
    """A text that's different for each count, and takes six bytes a character in JSON."""
    return str(count).ljust(characters, "\x01")


def costliest_marksheet(count):
    return marksheet([1] * 10, note=costliest(1_000, count))


def save_everything():
    tess, ann, class_id, ann_id, outline = start_class()
    zoos = {"title": "Zoos", "instructions": "", "due": None}
    entry = {"text": costliest(50_000, 0), "sheet": costliest_marksheet(0), "outline": outline}
    feedback = {"was": None, "now": {"sheet": costliest_marksheet(0), "comment": ""}}
    places = []
    for _ in range(ASSIGNMENTS):
        assignment_id = tess("assignments/add", class_id=class_id, assignment=zoos)
        places.append({"class_id": class_id, "assignment_id": assignment_id})
        ann("work/hand_in", **places[-1], attempt=1, entry=entry)
        for attempt in [1, 2]:
            whose = {"student_id": ann_id, "attempt": attempt}
            tess("marking/save", **places[-1], **whose, revision=1, feedback=feedback)
            tess("marking/release", **places[-1], seen=[whose | {"levels": [1] * 10}])
            tess("redrafts/ask_everyone", **places[-1], due=None)
            ann("work/hand_in", **places[-1], attempt=attempt + 1, entry=entry)
    ann("reminders/change", class_id=class_id, note={"was": "", "now": costliest(1_000, 0)})
    ann("account/rename", name={"was": "Ann", "now": costliest(100, 0)})

    def edit(characters, count):
        return {"was": costliest(characters, count - 1), "now": costliest(characters, count)}

    def new_marks(count):
        return {"was": costliest_marksheet(count - 1), "now": costliest_marksheet(count)}

    def typed(count):
        edit_id = {"run_id": "script", "number": count}
        return {"text": costliest(50_000, count), "id": edit_id, "revision": 0, "typed_over": []}

    third = places[0] | {"attempt": 3}
    saves = {
        "work/change_text": lambda n: third | {"text": edit(50_000, n)},
        "work/change_marks": lambda n: third | {"sheet": new_marks(n)},
        "reminders/change": lambda n: {"class_id": class_id, "note": edit(1_000, n)},
        "unfinished/write": lambda n: places[n % ASSIGNMENTS] | {"typed": typed(n)},
        "account/rename": lambda n: {"name": edit(100, n)},
    }
    for export, arguments in saves.items():
        most = megabytes_on_disk()
        for count in itertools.count(1):
            if not is_saved(ann, export, **arguments(count)):
                break
            if count % 50 == 0:
                most = max(most, megabytes_on_disk())
                assert most < 500, f"{most} MB after {count} calls of {export}"
        print(f"{export}: {count - 1} saved, with at most {most} MB on the disk", flush=True)


os.environ.setdefault("PROGRAM", str(PROJECT / "tmp/main"))
os.environ["URL"] = f"http://127.0.0.1:{os.environ.setdefault('PORT', '8391')}"
with tempfile.TemporaryDirectory() as folder:
    os.chdir(folder)
    os.environ["DATA"] = "data"
    with_server(save_everything)
