#!/usr/bin/env python3
"""A student's script tries 10,000 changes of the longest text, which mustn't fill the disk, and a
classmate then does a day's hard writing, which mustn't be refused."""
from school import (
    enroll, is_saved, largest_marksheet, longest, megabytes_on_disk, start_class, with_server
)


def rewrite_without_end():
    tess, ann, class_id, _, outline = start_class()
    zoos = {"title": "Zoos", "instructions": "", "due": None}
    assignment_id = tess("assignments/add", class_id=class_id, assignment=zoos)
    ids = {"class_id": class_id, "assignment_id": assignment_id}
    text = longest(50_000)
    entry = {"text": text, "sheet": largest_marksheet(1), "outline": outline}
    ann("work/hand_in", **ids, attempt=1, entry=entry)

    for count in range(1, 10_001):
        new_text = chr(0x20000 + count) * 50_000
        if is_saved(ann, "work/change_text", **ids, attempt=1, text={"was": text, "now": new_text}):
            text = new_text
        if count % 100 == 0:
            assert megabytes_on_disk() < 1_000, f"over 1 GB after {count} changes"

    bo = enroll(tess, class_id, "Bo")
    bo("work/hand_in", **ids, attempt=1, entry=entry)
    write_for_eight_hours(bo, ids, entry)


def write_for_eight_hours(student, ids, entry):
    """Saves as often as the page does, every three seconds, through 20 changes of text and marks."""
    text, marks = entry["text"], entry["sheet"]
    for rewrite in range(1, 21):
        saved = student("unfinished/mine", **ids)["saved"]
        seen = [saved["last_edit"]] if saved.get("last_edit") else []
        for count in range(1, 8 * 3_600 // 3 // 20 + 1):
            new_text = f"{rewrite} " * count
            typed = {"text": new_text, "id": {"run_id": f"rewrite {rewrite}", "number": count}}
            typed |= {"revision": saved["revision"], "typed_over": seen}
            student("unfinished/write", **ids, typed=typed)
        text = student("work/change_text", **ids, attempt=1, text={"was": text, "now": new_text})
        new_marks = largest_marksheet(1 + rewrite % 6)
        change = {"was": marks, "now": new_marks}
        marks = student("work/change_marks", **ids, attempt=1, sheet=change)
    assert student("unfinished/list") == []


with_server(rewrite_without_end)
