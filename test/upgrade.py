#!/usr/bin/env python3
"""Opens a data folder that the last build without redrafts saved. In it, Ann's Exams and Zoos are
released, Bo's Zoos is marked, and Cy has an unfinished text. Ann then redrafts Zoos."""
import pathlib
import subprocess
import urllib.error

from school import marksheet, signed_in, with_server


def find_zoos(tess):
    class_id = tess("classes/mine")[0]["class"]["id"]
    newest = tess("assignments/list", class_id=class_id)[0]
    return {"class_id": class_id, "assignment_id": newest["id"]}


def results(client, zoos):
    assignments = client("results/released", class_id=zoos["class_id"])["assignments"]
    return [(it["gaps"], it["grade"]["points"]) for one in assignments for it in one["outcomes"]]


def read_old_work():
    tess, ann, bo, cy = (signed_in(f"{name}@example.com") for name in ["tess", "ann", "bo", "cy"])
    zoos = find_zoos(tess)
    assert results(tess, zoos) == results(ann, zoos) == [([0, 0, 0, 0], 11), ([2, 1, 0, 0], 8)]
    [hers], [his] = (student("work/mine", **zoos)["handed_in"] for student in [ann, bo])
    assert (hers["attempt"], hers["handed_in_at"]) == (1, "2027-01-08T10:48:03.420Z")
    assert hers["text"] == "Zoos are arks.\nThey are nice."
    assert (his["stage"], his.get("feedback")) == ("marked", None)
    assert cy("unfinished/mine", **zoos)["saved"]["text"] == "Zoos are"


def redraft_and_remove():
    tess, ann = signed_in("tess@example.com"), signed_in("ann@example.com")
    zoos = find_zoos(tess)
    [ann_id] = [it["student_id"] for it in tess("marking/progress", **zoos) if it["name"] == "Ann"]
    outline = ann("rubrics/of_class", class_id=zoos["class_id"])
    for quality in outline["qualities"]:
        del quality["descriptions"]

    [first] = ann("work/mine", **zoos)["handed_in"]
    second = {"student_id": ann_id, "attempt": 2}
    tess("redrafts/ask", **zoos, **second, due=None)
    text = "Zoos are arks.\nThey saved the condor."
    entry = {"text": text, "sheet": marksheet([3, 3, 3, 3]), "outline": outline}
    ann("work/hand_in", **zoos, attempt=2, entry=entry)
    feedback = {"was": None, "now": {"sheet": marksheet([3, 4, 3, 2]), "comment": ""}}
    tess("marking/save", **zoos, **second, revision=1, feedback=feedback)
    tess("marking/release", **zoos, seen=[second | {"levels": [3, 4, 3, 2]}])
    attempts = ann("work/mine", **zoos)["handed_in"]
    assert attempts[0] == first and attempts[1]["text"] == text

    tess("roster/set_removed", class_id=zoos["class_id"], student_id=ann_id, is_removed=True)
    return zoos, ann_id, attempts


def let_back_in(zoos, ann_id, attempts):
    tess, ann = signed_in("tess@example.com"), signed_in("ann@example.com")
    try:
        raise AssertionError(f"Ann was sent {ann('work/mine', **zoos)}")
    except urllib.error.HTTPError as refusal:
        assert refusal.code == 404

    tess("roster/set_removed", class_id=zoos["class_id"], student_id=ann_id, is_removed=False)
    assert ann("work/mine", **zoos)["handed_in"] == attempts

    # That's 23 of 32, or 72%.
    assert results(tess, zoos) == results(ann, zoos) == [([0, 0, 0, 0], 11), ([2, 1, 0, 0], 12)]


old_folder = pathlib.Path(__file__).with_name("before_redrafts.tar.gz")
subprocess.run(["tar", "-xzf", old_folder], check=True)
with_server(read_old_work)
redrafted = with_server(redraft_and_remove)
with_server(lambda: let_back_in(*redrafted))
