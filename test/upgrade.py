#!/usr/bin/env python3
"""Opens a data folder that the last build without redrafts saved. In it, Ann's Exams and Zoos are
released, Bo's Zoos is marked, and Cy has an unfinished text."""
import pathlib
import subprocess

from school import signed_in, with_server


def find_zoos(tess):
    class_id = tess("classes/mine")[0]["class"]["id"]
    newest = tess("assignments/list", class_id=class_id)[0]
    return {"class_id": class_id, "assignment_id": newest["id"]}


def results(client, zoos):
    assignments = client("results/released", class_id=zoos["class_id"])["assignments"]
    return [(it["gaps"], it["grade"]["points"]) for one in assignments for it in one["outcomes"]]


def read_old_work():
    tess, ann, bo, cy = (signed_in(f"{name}@example.com") for name in ["tess", "ann", "bo", "cy"])
    zoos = find_zoos(tess)
    assert results(tess, zoos) == results(ann, zoos) == [([0, 0, 0, 0], 11), ([2, 1, 0, 0], 8)]
    [hers], [his] = (student("work/mine", **zoos)["handed_in"] for student in [ann, bo])
    assert (hers["attempt"], hers["handed_in_at"]) == (1, "2027-01-08T10:48:03.420Z")
    assert hers["text"] == "Zoos are arks.\nThey are nice."
    assert (his["stage"], his.get("feedback")) == ("marked", None)
    assert cy("unfinished/mine", **zoos)["saved"]["text"] == "Zoos are"


old_folder = pathlib.Path(__file__).with_name("before_redrafts.tar.gz")
subprocess.run(["tar", "-xzf", old_folder], check=True)
with_server(read_old_work)
