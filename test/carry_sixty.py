#!/usr/bin/env python3
"""Carries sixty children between two browsers and puts one back, on the built site and in real time.

A page test reads a file at once, so it can't see what happens while a real one is being read.
"""
import functools, http.server, json, os, pathlib, sys, tempfile, threading, time

sys.dont_write_bytecode = True
from browser import Chromium, Site


def sixty_children(spell):
    rosa = json.loads(pathlib.Path("site/src/rules/first_release.json").read_text())["pupils"][1][1]
    pupils = [[id, rosa | {"name": spell(f"María Ñusta Quispe Huamán {id}")}] for id in range(1, 61)]
    return {"next_id": 61, "pupils": pupils}


server = http.server.ThreadingHTTPServer(("127.0.0.1", 0), functools.partial(Site, directory=os.environ["SITE"]))
threading.Thread(target=server.serve_forever, daemon=True).start()
address = f"http://127.0.0.1:{server.server_port}/index.html#teacher"

with tempfile.TemporaryDirectory(ignore_cleanup_errors=True) as folder:
    browser = Chromium(f"{folder}/profile")
    try:
        file = pathlib.Path(folder, "class.json")
        file.write_text(browser.save_file(browser.open_device(address, sixty_children(str.upper))), "utf-8")
        phone = browser.open_device(address, sixty_children(str))

        started = time.monotonic()
        browser.choose_file(phone, file)
        question = browser.run(phone, "return (await until(() => document.querySelector('dialog p'))).textContent")
        print(f"The question came after {time.monotonic() - started:.2f} s.")
        assert question["value"].count("Huamán") == 60, question

        said = browser.run(phone, "await press('Yes, bring it in'); return until(outcome)")
        assert said["value"] == "The file was brought in.", said
        browser.choose_file(phone, file)
        browser.run(phone, "await until(() => outcome() == 'Nothing new')")

        # Each had solved six on each device.
        assert [pupil["solved"] for pupil in json.loads(browser.save_file(phone))["pupils"]] == [12] * 60

        # Each had three slips on each device, which a file in between mustn't lose or count again.
        browser.run(phone, "await press('Who needs what'); await press('I’ve explained it'); await press('Devices')")
        browser.save_file(phone)
        shown = browser.run(phone, """
            const texts = selector => [...document.querySelectorAll(selector)].map(it => it.textContent);
            await press('Who needs what');
            await press('Put back');
            await until(() => texts('.evidence').length);
            return `${texts('.evidence .badge')}, ${texts('.last-explained strong').length} in the note`""")
        assert shown["value"] == "6 slips, 59 in the note", shown
    finally:
        browser.process.terminate()
        browser.process.wait()
