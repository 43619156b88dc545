#!/usr/bin/env python3
"""Sends the built server the largest rubric, text and marks that it allows, for a year of
assignments with three attempts each, and reads the results back after killing it."""
from school import (
    ASSIGNMENTS, is_saved, largest_marksheet, longest, signed_in, start_class, with_server
)


def reword_rubric(tess, class_id):
    was = tess("rubrics/of_class", class_id=class_id)

    def described(count):
        descriptions = {"descriptions": ["🦒" * 300] * count}
        return was | {"qualities": [it | descriptions for it in was["qualities"]]}

    too_few, change = {"was": was, "now": described(5)}, {"was": was, "now": described(6)}
    assert not is_saved(tess, "rubrics/change", class_id=class_id, rubric=too_few)
    assert tess("rubrics/change", class_id=class_id, rubric=change) == change["now"]


def teach_a_year():
    tess, ann, class_id, ann_id, outline = start_class()
    reword_rubric(tess, class_id)
    assignment = {"title": longest(80), "instructions": longest(5_000), "due": None}
    entry = {"text": longest(50_000), "sheet": largest_marksheet(6), "outline": outline}
    feedback = {"was": None, "now": {"sheet": largest_marksheet(1), "comment": longest(3_000)}}
    rewrite = {"text": "🦒" * 50_000, "id": {"run_id": "laptop", "number": 1}, "revision": 0}
    for _ in range(ASSIGNMENTS):
        assignment_id = tess("assignments/add", class_id=class_id, assignment=assignment)
        ids = {"class_id": class_id, "assignment_id": assignment_id}
        for attempt in [1, 2, 3]:
            whose = {"student_id": ann_id, "attempt": attempt}
            if attempt > 1:
                tess("redrafts/ask", **ids, **whose, due=None)
                tess("redrafts/withdraw", **ids, student_id=ann_id, seen={"attempt": attempt})
                assert tess("redrafts/ask_everyone", **ids, due=None) == 1
            ann("work/hand_in", **ids, attempt=attempt, entry=entry)
            ann("unfinished/write", **ids, typed=rewrite)
            tess("marking/save", **ids, **whose, revision=1, feedback=feedback)
            tess("marking/release", **ids, seen=[whose | {"levels": [1] * 10}])
        hers = ann("work/mine", **ids)
        assert [it["text"] for it in hers["handed_in"]] == [entry["text"]] * 3
        assert tess("marking/work_of", **ids, student_id=ann_id)["attempts"] == hers
        [row] = tess("marking/progress", **ids)
        assert row["comparison"] == {"own_points": 60, "gaps": [5] * 10}
    return class_id


class_id = with_server(teach_a_year)
history = with_server(lambda: signed_in("ann@example.com")("results/released", class_id=class_id))
outcomes = [outcome for it in history["assignments"] for outcome in it["outcomes"]]
assert [it["gaps"] for it in outcomes] == [[5] * 10] * ASSIGNMENTS
assert [it["grade"] for it in outcomes] == [{"points": 10, "out_of": 60}] * ASSIGNMENTS
unfinished = with_server(lambda: signed_in("ann@example.com")("unfinished/list"))
assert [it["beginning"] for it in unfinished] == ["🦒" * 50] * ASSIGNMENTS
