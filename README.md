# The Pretend Mirror

A puzzle in a web page. Nora and Aron are pretending to be each other's reflection in a cluttered playroom. You somersault Nora, Aron makes the mirrored move, and furniture can stop either of them alone. When they line up, they may declare a new mirror. Get both upright on their own mats, in par if you can.

There are twenty-four rooms, any number of surprise rooms, and a workshop that works out the par of a room as you build it. A room can be sent to a friend as a link.

    stet run --watch    # serves it at http://127.0.0.1:8080
    stet test           # some of the tests need Chromium, and --scripts needs Python too
    stet prove
    stet release        # writes site/dist, for any static host

It's written in Stet, whose pages are experimental. It has been tried only in Chromium.

## How to play
Move with the arrow keys, WASD, the buttons, a swipe, or a tap beside either twin. M declares a mirror, Z undoes, Y redoes, R restarts and H gives a hint. After a finish, the twins can show you the par routine. Best scores and the workshop's room are kept in the browser. A half-played room waits where it was left, however you come back to it, until the tab is closed. If you go back to the workshop and change a room that you're trying out, "Play this room" keeps your place wherever the rules allow.

## The rules
[SPEC.md](SPEC.md) is the brief. Where it's silent, these were chosen.

- A somersault goes one square up, down, left or right, and lands a twin the next way up: **feet, hands, back, feet.** With only two ways up, the square would decide which, and "upright" would add nothing to the puzzle.
- Walls stop a twin as furniture does. The mirror stops nobody. Twins who head for one square, or straight at each other, both stop, but one can follow into a square that the other is leaving.
- The twins start lined up across the first mirror.
- Declaring a mirror counts as a move. A move in which both twins are stopped doesn't. Hints and Undo are free.
- A mirror with the same slant in a new place may be declared too. The button says that it copies the same way.
- **Each jack-in-the-box, or jack, casts a pretend jack** on the square that's its exact reflection in the current mirror, from either side and from the start. It casts none if that square is beyond a wall or has furniture, so none if it stands on the glass. A room may have any number, written `j` in links.
- **A pretend jack stops either twin as furniture does,** even on a mat or a starting square, and casts nothing itself. Declaring any mirror, a slide included, moves them all at once. No twin is ever on a square with one.
- While a mirror is offered, an outline marks each square that would have a pretend jack, even one that has one now. The workshop draws pretend jacks whenever it draws the first mirror. The small pictures in the list of rooms have neither.
- Par, hints and the workshop's verdict are exact with jacks too, and come in about a second at most.
- Surprise rooms and Jumble have no jack until Seeing Double has a best. From then on, about half have one or two among their eight pieces of furniture.
- Par earns three stars. Up to half as many moves again, or three more if that's greater, earns two. Any other finish earns one.
- **A saved score below its room's par counts as no score,** since par is the fewest moves possible. It shows no best and earns no stars, the room counts as unfinished, and its next finish replaces it. Every other room's score stands.
- **So does a saved score that isn't a whole number,** such as `"6"`, `4.5` or `null`, though `6.0` is 6. If the saved scores aren't JSON, or not one of them can be read, the page starts with none, and the next finish sets the old text aside under `pretend-mirror-scores.unread`.
- **For half a second after the twins finish, the finish's buttons and the tools do nothing,** whether a move, Redo or the Undo of a restart brought the finish. A click, a tap, Enter or Space that begins in that time is dropped, even if it's let go later. Then the onward button has the focus. The score is saved by the finishing move itself.
- The keys Z, Y and R, the buttons at the top of the page and Back never pause, and leaving the finish ends the pause. The end of the par show starts none.
- **When a click or a tap opens a room or closes a dialog, a second one in the same spot within half a second does nothing.** The same spot is within 24 pixels, and it makes no difference if the second is let go later. A press somewhere else counts, and ends the wait. Keys never wait or start a wait, and swipes and all other quick presses count.
- **A half-played room is as it was last left in its tab,** with moves that can be undone, even when Back or Forward returns to an earlier load of the page. That goes for a try too. If a later load has changed that room's moves, or finished any room, Redo and the Undo of a restart are gone, as after a reload. A half-played room goes when its tab is closed, so two tabs can't overwrite each other's moves.
- **A finished room opens at its start, with nothing to undo,** from Rooms, even straight from its finish or its par show, by "Play this room", and by Back or Forward. Its best stands. Just opening and closing a dialog leaves the finish on the screen.
- **The workshop's Undo and Redo last as long as its room does,** through a reload and after the tab is closed, so Jumble doesn't ask first. They reach back 1,000 changes, and a new change ends what could be redone.
- **The workshop's Undo, Redo, Jumble and size buttons stay put when any of them is pressed,** on every screen. The floor has the same space whatever the room's size, so a wide room on a phone has a gap above and below it.
- Tabs share the workshop's room, and its Undo and Redo. Undo takes back the latest change, whichever tab made it. If two tabs make a change within a few milliseconds, one change or the steps back may be lost, since a browser has no lock on its storage.
- If the workshop's saved changes are missing, can't be read or lead to some other room, the room still opens, with nothing to undo or redo. If they can't be saved, the page says so, and a reload may lose them.
- **"Play this room" keeps the player's place.** A tab's *try* is the latest room that it opened by that button, as it was last left. If the try is half-played and the workshop's room has changed, the changed room opens with the twins on the same squares and the same ways up, with the same mirror and count of moves, and the commentary says so, once. From then on it's a half-played room like any other. Changes, reloads and visits to other rooms may come between.
- **A place is kept only if that many moves can lead to it in the changed room,** since the counted moves always lead from the start to where the twins are. So none is kept in furniture, on a pretend jack, beyond a wall or out of reach. Nor is one that the changed room counts as its finish, since no room opens already won. The moves behind a kept place, which Undo takes back, are the player's own if those still lead there, and otherwise a detour of just as many, which favors the player's latest moves.
- No place is kept if the changed room is itself half-played in this tab, or if Jumble has been pressed in any tab since the try was opened, even if it was then undone. Undo and Redo are changes like any other, even across an earlier Jumble. Whenever no place is kept, the room opens as it would from its link.
- A kept place stays with the homemade room. A listed or surprise room with the very same plan doesn't get it, or the moves that follow it.

## Limits
- A tap on a square that's beside both twins leads Nora there, even if it's on one of Aron's arrows.
- With the browser's storage full, a change in the workshop can replace the saved room with no way back. The page says that it couldn't save, but only afterward.
- A homemade room shares its moves with a listed room of the same plan until a place is carried to it, so finishing the listed one also ends a half-played try.
- The letter keys do nothing on a Russian keyboard, though the arrows and the buttons still work.
- On a slow device, one tap in the workshop can hold the page for seconds: a 7 by 7 room with jacks took 2.5 with the processor slowed four times.

## What's proved
These hold for every room and every move. They're about the rules' code. **The page around that code is only tested:** that a key or a button asks for the right thing, that the rules' answer is what's drawn and saved, and that what's saved comes back later.

**Moves**
- **Aron's direction is the exact reflection of Nora's** in the current mirror: the part along the glass is kept, and the part through it is reversed. Twins who are each other's reflection stay so if both complete a somersault.
- **Only a completed somersault changes which way up a twin is.** It goes exactly one square, the way that was asked or its reflection, and lands the next way up: feet, hands, back, feet. It's completed exactly when its square has no furniture or pretend jack, and the other twin isn't in the way.
- **A new mirror is offered exactly when the twins share a row, column or diagonal** and aren't already facing each other across the current one. It lies halfway between them, at a right angle. Declaring takes that offer, and the mirror moves in no other way.
- The walls and all ten kinds of furniture stop a twin. Bare floor, mats and starting squares do so only while they have a pretend jack. The twins never share a square, pass through each other, or stand in furniture or beyond a wall.
- **Pretend jacks stand exactly where the mirror reflects real ones onto squares without furniture,** so a room without jacks has none. **No twin is ever on a square with one,** at the start, after a somersault or after a new mirror.
- A plan is accepted as a room exactly when it has just one starting square and one mat for each twin, and the twins line up. Each starts upright on her or his own square, facing the other across the room's first mirror.
- A room is finished exactly when both twins are upright on their own mats. Until then, a move is counted exactly when it changes something, and the counted moves lead from the start to where the twins are.
- **Whatever moves were kept for a room, the routine that's made from them isn't a finish.** If they all count and pass no finish, it has just those moves. That the page opens that routine, whichever way the player comes to the room, is only tested.

**Hints and par**
- From the start, or from anywhere that the twins can get to, **the search finds a shortest way to finish, and finds none only if there is none.** That holds with jacks too, where it may slide the mirror. It always ends, and never crashes.
- A room in a link gets its par from that search, and is called a surprise only if its par routine declares a mirror. The listed rooms' pars are written by hand, and a test compares each with the search.

**Stars and scores**
- A finish earns three stars exactly when it's within par, at least two exactly when it's within half as many moves again or three more, and otherwise one.
- **A score can be recorded only for a routine that finishes that listed room,** and is that routine's count of moves. The better of the old score and the new is kept, unless the old one is below par, when the new one is. No other room's score changes.
- **A room's best is its saved score if that's at or above par, and otherwise it has none.** Reading the saved scores, and leaving out the damaged ones, is only tested.
- Only a move made by a key, a gesture or a move button can record a score, so the par show can't. That every finish is recorded, with the player's own moves, and that nothing else overwrites the saved scores, are only tested.
- No code saves anything, apart from what keeps the scores, half-played rooms, the try, the sound switch, and the workshop's room, changes and count of Jumbles.

**The workshop**
- Putting something on a plan changes that square and no other, except that a twin or a mat leaves the square where it was. Moving a wall keeps all that's still inside.
- **Each of the latest 100 changes can be undone, and then redone, to exactly the plan that it was.** Undo and Redo each take one step, and neither loses or alters a plan. A new change ends what could be redone. That they reach back as far as 1,000 changes is only tested.

**Keeping a place**
- **A kept place has the twins, their ways up, the mirror and the count of moves of the half-played routine that it came from.** That's checked on every call, and a place that fails the check isn't kept. Its moves lead there from the changed room's start, though after a detour they aren't all the player's. No twin is in furniture, on a pretend jack or beyond a wall, and it isn't a finish.
- **If the player's own moves all still count, pass no finish and lead to the same place, it's kept, with those moves,** unless Jumble was pressed or the changed room is itself half-played. Those two exceptions are only tested. So are picking the try as the routine to keep, and finding a detour whenever there's one.
- Only the workshop's buttons can carry a place over, and doing so records no score. That "Play this room" leaves the workshop as it was is only tested.

The proofs stop at the Stet source, and those about saving assume that a page's vars behave as Stet says. They don't cover the JavaScript that's built from it. That has one known fault, which the page avoids: `==` can mistake an optional somersault for `some(Move.declare)`, so optional moves are matched with `is`.

## What's only tested
Many of the tests compare the game with model.tests, which has the rules and a search written again, and shares no code with it.

- **What the page draws.** After every step of 31 long sessions, its twins, mirrors, pretend jacks, outlines, arrows, buttons, counts, stars and saved scores are compared with the model. The sessions mix moves, Undo, Redo, Restart, hints, the par show, changes of room, choosing the open room, Back, Forward, the workshop, reloads and play in a later load of the page. Moves alone are tried in jumbled rooms too. Of the drawing, all that's proved is that the point which a mirror is drawn through lies on it.
- That a hint marks its own button and no other, for each of the five moves, and that following the hints finishes every listed room on par. Hints are also compared with the model's, from partway through rooms of every size from 3 by 3 to 7 by 7, with jacks and without.
- The pause at a finish. Every button is pressed by a click, Enter and Space, after each way of finishing, and by a tap after a move. The sessions check it too.
- That a half-played room is taken up where it was left, and a finished one at its start. The sessions check this too. The page tests can only act out a Back that doesn't load the page again, so site/test/restored_page.py does it in Chromium.
- That a second click or tap does nothing after each room in the list, each other button that opens a room or closes a dialog, and a press outside a dialog.
- That no button of the workshop moves, through all 25 sizes of room, Jumble, Undo and Redo, on eight screens.
- That each sound score stands, before and after a finish, whichever others are damaged.
- That a place is kept exactly when the model has a way to it in as many moves, after a toy, a mat or a twin is shifted in rooms of every size. The page is compared with the model too, through mixes of changes, Jumble, tries, other rooms and reloads.
- Reading plans and links, and making surprise rooms, including when they have jacks. The workshop is compared with a model of its own, after any mix of changes, Undo, Redo, reloads and closed tabs, in two tabs at once.
- Each key's direction, and that a held key makes one move. Taps, swipes, pinches and interrupted touches, in random mixes of up to three fingers.
- Two tabs at once, damaged links and saves, and phone screens.

No test checks how the animations look, how the sounds sound, or how long a search takes. Timed by hand in Chromium on a desktop machine, a 7 by 7 room with a jack and no finish took 0.2 to 0.5 seconds, and the slowest of 1,000 surprise rooms took 0.12. Keeping a place by a detour, 1,000 moves into a 7 by 7 room with a jack, took 0.3.

## The code
It's in site/src, with the styles in site/styles.

| Files | What they have |
|-|-|
| geometry, plan, jacks, room, position, routine, place, scores, history | The rules and their claims, with no vars or views |
| solver, detour, course, levels, surprise, puzzle | The searches, the numbers that they work on, and where rooms come from |
| proofs/solver, proofs/course | Why the search finds a shortest finish, and why its numbers follow the rules |
| game, unfinished, tryout, draft, progress, address | The page's state |
| keys, pointing, pause, second_press, sounds | Input and sound |
| scenery, furniture, acrobat, glass, stage, attempt | The SVG playroom, and how a move is acted out |
| app, masthead, panel, commentary, finish, rooms_menu, help, builder | The rest of the page |

From Stet's parts it uses the look, icons, dialog, toasts, shortcuts, extra/undo and extra/gestures. The workshop doesn't use extra/undo, whose history can't be saved. The page leaves out tooltips, since the game is meant for fingers too, so what needs explaining is said on the page.
