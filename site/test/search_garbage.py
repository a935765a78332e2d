#!/usr/bin/env python3
"""Checks how much memory the searches ask a browser for.

A search tries millions of moves, so one more array or object for each is a wait that a player
notices. Bytes are counted, and not seconds, so that a busy machine changes nothing.
"""
import contextlib, json, subprocess, tempfile

import chromium

# Bytes are sampled, so a count varies by a few percent. One array for each move adds 80% or more.
ALLOWANCE = 1.2


@contextlib.contextmanager
def expect_megabytes(tab, usual):
    def bytes_in(call):
        return call["selfSize"] + sum(map(bytes_in, call["children"]))

    freed_too = {"includeObjectsCollectedByMinorGC": True, "includeObjectsCollectedByMajorGC": True}
    tab.call("HeapProfiler.startSampling", samplingInterval=4096, **freed_too)
    yield
    found = bytes_in(tab.call("HeapProfiler.stopSampling")["profile"]["head"]) / 1e6
    assert found <= usual * ALLOWANCE, f"expected about {usual} MB, but found {found:.0f}"


def open_workshop_with(tab, code):
    tab.ask(f"localStorage['pretend-mirror-draft'] = {json.dumps(json.dumps(code))}")
    tab.open_address("?build=room")


def the_longest_verdict(tab):
    open_workshop_with(tab, "ns.....-s......-.......-..N.A..-.......-.......-......a")
    tab.click("Jack-in-the-box")
    with expect_megabytes(tab, 561):
        tab.click("Column 4, row 6")
        tab.expect("document.querySelector('#spot-3-5').ariaLabel", "Column 4, row 6: Jack-in-the-box")
        tab.expect_text(".commentary", "There's no way to finish this room yet. Try moving something.")


def the_par_of_a_link_to_that_room(tab):
    with expect_megabytes(tab, 563):
        tab.open_address("?plan=ns.....-s......-.......-..N.A..-.......-...j...-......a&from=home")
        tab.expect_text("h2", "First Steps")


def a_hint_among_jacks(tab):
    tab.open_address("?room=curtain-call")
    tab.play("LMULL")
    with expect_megabytes(tab, 16):
        tab.click("Hint")
        tab.expect_text(".commentary", "Declare the new mirror. From here you can finish in 13 moves.")


def a_long_detour(tab):
    open_workshop_with(tab, "n......-s......-.......-..N.A..-.......-...j...-......a")
    tab.click("Play this room")
    tab.play("ULD" + "DU" * 9)
    for label in ["Build a room", "Sofa", "Column 3, row 3"]:
        tab.click(label)
    with expect_megabytes(tab, 289):
        tab.click("Play this room")
        tab.expect_text(".commentary", "Carrying on from where you left off.")


CASES = [the_longest_verdict, the_par_of_a_link_to_that_room, a_hint_among_jacks, a_long_detour]

with tempfile.TemporaryDirectory() as folder:
    # SITE may be a development build, whose JavaScript isn't what players get.
    subprocess.run(["stet", "build", "-o", f"{folder}/site"], check=True)

    # Chromium's optimizer does away with some arrays, but which ones depends on the machine's load.
    chromium.run(CASES, f"{folder}/site", flags=["--js-flags=--jitless"])
