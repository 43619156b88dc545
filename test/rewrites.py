#!/usr/bin/env python3
"""A student's script tries 10,000 changes of the longest text, which mustn't fill the disk."""
from school import enroll, is_saved, longest, megabytes_on_disk, sheet, start_class, with_server


def rewrite_without_end():
    tess, ann, class_id, _, outline = start_class()
    zoos = {"title": "Zoos", "instructions": "", "due": None}
    assignment_id = tess("assignments/add", class_id=class_id, assignment=zoos)
    ids = {"class_id": class_id, "assignment_id": assignment_id}
    text = longest(50_000)
    entry = {"text": text, "sheet": sheet(1), "outline": outline}
    ann("work/hand_in", **ids, entry=entry)

    for count in range(1, 10_001):
        new_text = chr(0x20000 + count) * 50_000
        if is_saved(ann, "work/change_text", **ids, text={"was": text, "now": new_text}):
            text = new_text
        if count % 100 == 0:
            assert megabytes_on_disk() < 1_000, f"over 1 GB after {count} changes"

    enroll(tess, class_id, "Bo")("work/hand_in", **ids, entry=entry)


with_server(rewrite_without_end)
