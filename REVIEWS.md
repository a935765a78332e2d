# Reviews

## 2027-01-09, at 3b591bf
One bug was found. A square is (column, row), counted from 1. In moves, U, R, D and L are somersaults, and M declares a mirror. Each case starts in a browser with nothing saved.

### What was tried
The built page was driven in Chromium 156 by keys, clicks and taps, beside a model of the rules written afresh.

- 175 random rooms, from 3 by 3 to 7 by 7, each tried six times with changes, reloads and other rooms in between. All 5,315 moves, 1,050 pars and hints, and 615 kept places agreed with the model, as did Undo and Redo through each kept place. All 24 listed rooms finish on the model's par, for 72 stars.
- 179 changes to 7 by 7 rooms, some with jacks, from 10 to 1,000 moves in. The slowest "Play this room" took 1.4 seconds.
- Damaged and odd links, keys with a dialog open or Caps Lock on, double clicks and taps, eight screen sizes, two tabs sharing the workshop and the scores, full storage, and Back and Forward between separate loads of the page.

No real phone or other browser was tried.

### Bug: Back shows a half-played room as it was earlier, and the next move erases the later moves
It happens when the page has been loaded twice in one tab, as by a bookmark or a pasted link, and Back returns to the first load.

1. Open the page, which shows First Steps, and play R.
2. In the same tab, open the page's address again, as a bookmark would. First Steps has its 1 move. Play LRLRD, making 6 moves, with Nora on (2, 3).
3. Press the browser's Back.
4. Play D, and reload.

**The right answer:** after step 3, First Steps has 6 moves, with Nora on (2, 3). README.md says "A half-played room waits where it was left, through a reload or a visit to another room, until the tab is closed." The page does show 6 if it's reloaded straight after step 3, or if the rooms were only changed by its own buttons.

**What it did:** after step 3 it showed 1 move, with Nora on (2, 2), and no warning. After step 4 it had 2 moves, and the routine of 6 was no longer saved.

Two more ways to see it:
- In Bump!, play D. Paste a friend's link, `?plan=N.A-...-...-n.a&from=home`, into the same tab. Choose Bump! from Rooms, and play DRR, making 4 moves. Press Back twice: it shows 1 move. Play R and reload: 2 moves.
- In the workshop, put a sofa on (4, 3), press "Play this room", and play D. Open the page's address again, go to the workshop, press "Play this room", and play DM. Press Back three times: the try shows 1 move, and not 3. Move Aron's mat to (4, 1), and press "Play this room": it carries on from 3 moves, which isn't the place that was just on the screen.

### For the owner to decide
Each of these was seen, and may be what's wanted.

1. **A place is often not kept, and the page doesn't say why.** Put a sofa on (4, 3), play the room by DDM, take the sofa away, and press "Play this room": 0 moves. The ticket would keep that place, and README.md rules it out, since no 3 moves now lead there. Of 774 random changes to a half-played try, 159 lost the place, and in 107 of those both twins' squares were still free.
2. **After a detour, Undo goes through moves that the player never made,** with no word of it. In the workshop's first room, play LDD, put a sofa on (1, 2), and press "Play this room". Two Undos put Nora on (2, 3), where she had never been.
3. **"Play this room" can open a room already won.** Finish the workshop's first room by UDDDDL, go to the workshop, press Jumble and Undo, and press "Play this room". It shows the finish, and a reload then shows 0 moves. The ticket says that it opens "as it does today", but README.md says "as it would from its link", and that no room opens already won.
4. **A homemade room shares its moves with a listed room of the same plan,** until a place is carried to it. With First Steps' plan in the workshop, play the room by R. First Steps in the list then has that move. Finish it there by DD, put a sofa on (3, 1) in the workshop, and press "Play this room": 0 moves, though the try was left half-played.
5. **Jumble in another tab ends this tab's try,** even if it's undone at once. The next change opens at 0 moves.
6. **Restart can't be undone after a reload or a visit to another room.** In Bump!, play DDRR, press the R key, and visit another room: on coming back, Undo is disabled. On a 390 by 844 screen, Restart appears where "Play this room" was, and a second tap 0.6 seconds later pressed it.
7. **With full storage, Jumble and a reload can lose a built room for good.** Build a 6 by 6 room, fill the browser's storage, press Jumble, and reload. The jumbled room has replaced it, and Undo is disabled. The page does say that something couldn't be saved, but only once the room has been overwritten.
