# Reviews

## 2027-01-09, at 3b591bf
One bug was found. A square is (column, row), counted from 1. In moves, U, R, D and L are somersaults, and M declares a mirror. Each case starts in a browser with nothing saved.

### What was tried
The built page was driven in Chromium 156 by keys, clicks and taps, beside a model of the rules written afresh.

- 175 random rooms, from 3 by 3 to 7 by 7, each tried six times with changes, reloads and other rooms in between. All 5,315 moves, 1,050 pars and hints, and 615 kept places agreed with the model, as did Undo and Redo through each kept place. All 24 listed rooms finish on the model's par, for 72 stars.
- 179 changes to 7 by 7 rooms, some with jacks, from 10 to 1,000 moves in. The slowest "Play this room" took 1.4 seconds.
- Damaged and odd links, keys with a dialog open or Caps Lock on, double clicks and taps, eight screen sizes, two tabs sharing the workshop and the scores, full storage, and Back and Forward between separate loads of the page.

No real phone or other browser was tried.

### Bug: Back shows a half-played room as it was earlier, and the next move erases the later moves
It happens when the page has been loaded twice in one tab, as by a bookmark or a pasted link, and Back returns to the first load.

1. Open the page, which shows First Steps, and play R.
2. In the same tab, open the page's address again, as a bookmark would. First Steps has its 1 move. Play LRLRD, making 6 moves, with Nora on (2, 3).
3. Press the browser's Back.
4. Play D, and reload.

**The right answer:** after step 3, First Steps has 6 moves, with Nora on (2, 3). README.md says "A half-played room waits where it was left, through a reload or a visit to another room, until the tab is closed." The page does show 6 if it's reloaded straight after step 3, or if the rooms were only changed by its own buttons.

**What it did:** after step 3 it showed 1 move, with Nora on (2, 2), and no warning. After step 4 it had 2 moves, and the routine of 6 was no longer saved.

Two more ways to see it:
- In Bump!, play D. Paste a friend's link, `?plan=N.A-...-...-n.a&from=home`, into the same tab. Choose Bump! from Rooms, and play DRR, making 4 moves. Press Back twice: it shows 1 move. Play R and reload: 2 moves.
- In the workshop, put a sofa on (4, 3), press "Play this room", and play D. Open the page's address again, go to the workshop, press "Play this room", and play DM. Press Back three times: the try shows 1 move, and not 3. Move Aron's mat to (4, 1), and press "Play this room": it carries on from 3 moves, which isn't the place that was just on the screen.

### For the owner to decide
Each of these was seen, and may be what's wanted.

1. **A place is often not kept, and the page doesn't say why.** Put a sofa on (4, 3), play the room by DDM, take the sofa away, and press "Play this room": 0 moves. The ticket would keep that place, and README.md rules it out, since no 3 moves now lead there. Of 774 random changes to a half-played try, 159 lost the place, and in 107 of those both twins' squares were still free.
2. **After a detour, Undo goes through moves that the player never made,** with no word of it. In the workshop's first room, play LDD, put a sofa on (1, 2), and press "Play this room". Two Undos put Nora on (2, 3), where she had never been.
3. **"Play this room" can open a room already won.** Finish the workshop's first room by UDDDDL, go to the workshop, press Jumble and Undo, and press "Play this room". It shows the finish, and a reload then shows 0 moves. The ticket says that it opens "as it does today", but README.md says "as it would from its link", and that no room opens already won.
4. **A homemade room shares its moves with a listed room of the same plan,** until a place is carried to it. With First Steps' plan in the workshop, play the room by R. First Steps in the list then has that move. Finish it there by DD, put a sofa on (3, 1) in the workshop, and press "Play this room": 0 moves, though the try was left half-played.
5. **Jumble in another tab ends this tab's try,** even if it's undone at once. The next change opens at 0 moves.
6. **Restart can't be undone after a reload or a visit to another room.** In Bump!, play DDRR, press the R key, and visit another room: on coming back, Undo is disabled. On a 390 by 844 screen, Restart appears where "Play this room" was, and a second tap 0.6 seconds later pressed it.
7. **With full storage, Jumble and a reload can lose a built room for good.** Build a 6 by 6 room, fill the browser's storage, press Jumble, and reload. The jumbled room has replaced it, and Undo is disabled. The page does say that something couldn't be saved, but only once the room has been overwritten.

## 2027-01-09, second review, at 248a80e
Two more bugs were found. Both come from pressing twice in one spot while the page changes under it. The code is as it was at the review above, so that review's bug is still open. Squares and moves are written as above, and each case starts in a browser with nothing saved.

### What was tried
The release build was driven in Chromium 156, in places where the review above didn't look.

- 614 clicks and taps at random points beside either twin, on six screens, one of them zoomed in. All agreed with a model written afresh, and so did the drawn mirror after each of 73 declarations.
- What comes under the pointer after a press: a double press on each of the 24 rooms in the list, on five screens, and the workshop's buttons on ten.
- Hosting in a subfolder, as index.html, in a frame and over plain HTTP. Storage that's blocked outright, a damaged score, a frozen tab, and Back to an earlier load of the workshop.
- Keys and clicks sent faster than the page draws, on a slowed processor too. Held Enter and Space, modifier keys, a Russian keyboard, the workshop by keyboard, and keys, dialogs and a reload during the par show.
- Dark mode, forced colors, whether the tips are true that a room needs a mirror, and the verdict's speed in 40 rooms of 7 by 7 with jacks and no finish.

Phones and tablets were emulated. No real one was tried, nor any other browser.

### Bug: on a tall phone or a tablet, one tap too many on the workshop's Undo loses the undone room for good
1. On a touch screen whose page is 390 by 844, open the workshop. Tap Wider, put a sofa on (6, 3) and a drum on (1, 3), and scroll just far enough to see "Play this room".
2. Tap the left part of Undo, at (30, 764) on the screen, four times without moving the finger, 0.7 seconds apart.

**The right answer:** three taps take back the three changes, and the fourth does nothing. Redo then brings back the built room, as it does after the same taps at 390 by 664 or on a desktop. README.md says that each change "can be undone, and then redone", and builder.tests has "one Undo too many loses nothing".

**What it did:** the third tap moved the buttons down by 32 pixels, and the fourth pressed Narrower. That cut Aron's mat off the room, and Redo was disabled. Undo brought the mat back, but no Undo or Redo led to the built room, and it was gone from the saved changes.

It also happened at 412 by 915 and 768 by 1024, and when the change taken back was Jumble, which lost the jumbled room and all that was built on it. It didn't happen at 412 by 783, or with taps on the middle of Undo. The other buttons slide too: at 412 by 915, Jumble leaves "Play this room" under the finger, and Wider and Shallower leave Redo.

### Bug: a double click on a room in the list makes a move in that room
1. In a window of 1280 by 800, open the page, and press Rooms.
2. Double-click the middle of "3. Bump!".

**The right answer:** Bump! opens with 0 moves and both twins upright at their starts, as it does after one click. The player only chose a room.

**What it did:** it opened with 1 move, and Aron on his hands on (4, 1). The move lasts through a reload, and counts toward the score. Undo takes it back, but for a player who takes this for the start, the best finish is "11 moves, 7 over par.", in a room whose par is 4.

It happened with 0.05, 0.12 and 0.25 seconds between the clicks. Which rooms do it depends on the window: 2 of the 24 at 1280 by 800, 3 at 1366 by 650, and 4 at 1920 by 1080. A double tap on Scoot Over does it at 390 by 664. So does a double click outside "How to play" to close it, at (190, 380) in Bump! at 1280 by 800.

### For the owner to decide
Each of these was seen, and may be what's wanted. They're numbered on from the list above.

8. **Choosing the room that was just finished opens it already won.** Finish First Steps by RDD, go to the workshop, and choose First Steps from Rooms: it shows the finish. So item 3 applies to listed rooms too.
9. **A tap on one of Aron's arrows can send him another way.** In The Fort, play UU, and tap the arrow on his left, on (5, 5). That square is beside Nora too, so she goes there, and he goes down. Neither README.md nor the help says that Nora comes first.
10. **The letter keys do nothing on a Russian keyboard.** The keys in the places of S and Z made no move and took none back. The arrows and the buttons still serve.
11. **Z and Ctrl+Z aren't the workshop's Undo,** though the help, which opens there too, lists Z as Undo. Ctrl+Y isn't Redo in a room.
12. **On a slow device, one tap in the workshop can hold the page for seconds.** In `nj.....-j......-....j..-.......-..j...j-......a-....A.N`, taking a sofa off (6, 7) took 0.9 seconds, and 2.5 with the processor slowed four times. README.md says "about a second at most".
13. **One damaged score hides all the others, with no word of it.** With three scores saved, one of them by hand as `"6"`, the next finish saved only its own. The old text is kept under `pretend-mirror-scores.unread`, which no player would find. No way was found for the page itself to damage a score.
