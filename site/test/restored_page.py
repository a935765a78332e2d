#!/usr/bin/env python3
"""Goes Back and Forward in a Chromium that brings a page back without loading it again.

The page tests' browsers always load it afresh, so they can only act that out.
"""
import os

import chromium


def a_room_is_as_the_later_load_left_it(tab):
    tab.play("R")
    tab.open_address()
    tab.play("LRLRD")
    tab.go(-1, load=1)
    tab.expect_nora(6, "feet", 2, 3)
    tab.click("Undo")
    tab.expect_nora(5, "back", 2, 2)
    tab.click("Redo")
    tab.play("D")
    tab.go(1, load=2)
    tab.expect_nora(7, "hands", 2, 4)
    tab.reload()
    tab.expect_nora(7, "hands", 2, 4)


def so_is_the_try(tab):
    for label in ["Build a room", "Column 4, row 3", "Play this room"]:
        tab.click(label)
    tab.play("D")
    tab.open_address()
    for label in ["Build a room", "Play this room"]:
        tab.click(label)
    tab.play("DM")
    for load in [2, 2, 1]:
        tab.go(-1, load)
    tab.expect_nora(3, "back", 2, 4)
    tab.expect_text(".twin.aron :is(strong, .sr-only)", "Aron, on his feet | Column 4, row 2")
    for label in ["Build a room", "Aron's mat", "Column 4, row 1", "Play this room"]:
        tab.click(label)
    tab.expect_text("#par, .commentary", "7 | Carrying on from where you left off.")
    tab.expect_nora(3, "back", 2, 4)


def a_finished_room_is_at_its_start_in_the_earlier_load(tab):
    tab.play("RDD")
    tab.open_address()
    tab.go(-1, load=1)
    tab.expect_nora(0, "feet", 1, 2)


def so_it_is_after_a_jump_back_to_the_same_address(tab):
    for label in ["Build a room", "Rooms", "1. First Steps"]:
        tab.click(label)
    tab.play("RDD")
    tab.expect_text(".applause p", "3 moves, right on par.")
    tab.go(-2, load=1)
    tab.expect_nora(0, "feet", 1, 2)


def redo_lasts_until_a_later_load_finishes_a_room(tab):
    tab.play("RD")
    tab.click("Undo")
    tab.open_address("?room=bump")
    tab.play("DRR")
    tab.go(-1, load=1)
    tab.expect_nora(1, "hands", 2, 2)
    tab.expect_text(".tools button:enabled", "Undo | Redo | Restart | Hint")
    tab.go(1, load=2)
    tab.play("D")
    tab.expect_text(".applause p", "4 moves, right on par.")
    tab.go(-1, load=1)
    tab.expect_nora(1, "hands", 2, 2)
    tab.expect_text(".tools button:enabled", "Undo | Restart | Hint")


CASES = [
    a_room_is_as_the_later_load_left_it,
    so_is_the_try,
    a_finished_room_is_at_its_start_in_the_earlier_load,
    so_it_is_after_a_jump_back_to_the_same_address,
    redo_lasts_until_a_later_load_finishes_a_room,
]

chromium.run(CASES, os.environ["SITE"])
