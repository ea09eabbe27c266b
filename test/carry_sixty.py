#!/usr/bin/env python3
"""Carries sixty children between two browsers and puts one back, on the built site and in real time.

A page test reads a file at once, so it can't see what happens while a real one is being read.
"""
import json, os, pathlib, sys, tempfile, time

sys.dont_write_bytecode = True
from browser import Chromium, Device, plain_host


def sixty_children(spell):
    rosa = json.loads(pathlib.Path("site/src/rules/first_release.json").read_text())["pupils"][1][1]
    pupils = [[id, rosa | {"name": spell(f"María Ñusta Quispe Huamán {id}")}] for id in range(1, 61)]
    return {"next_id": 61, "pupils": pupils}


with tempfile.TemporaryDirectory() as folder, plain_host(os.environ["SITE"]) as address, Chromium() as browser:
    file = Device(browser, address, sixty_children(str.upper)).save(pathlib.Path(folder, "class.json"))
    phone = Device(browser, address, sixty_children(str))
    phone.desk("Devices")

    started = time.monotonic()
    phone.choose_file(file)
    question = phone.run("return until(() => texts('dialog p')[0])")
    print(f"The question came after {time.monotonic() - started:.2f} s.")
    assert question.count("Huamán") == 60, question

    said = phone.run("await press('Yes, bring it in'); return until(outcome)")
    assert said == "The file was brought in.", said
    phone.choose_file(file)
    phone.run("await until(() => outcome() == 'Nothing new')")

    # Each had solved six on each device.
    assert [pupil["solved"] for pupil in json.loads(phone.save(file).read_text("utf-8"))["pupils"]] == [12] * 60

    # Each had three slips on each device, which a file in between mustn't lose or count again.
    phone.explain()
    phone.save(file)
    phone.put_back()
    shown = (phone.slips(), len(phone.note()))
    assert shown == (["6 slips"], 59), shown
