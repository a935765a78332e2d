# The Pretend Mirror

This is a puzzle game in a web page. Nora and Aron are pretending to be each other's reflection in a cluttered playroom. You somersault Nora, Aron makes the mirrored move, and furniture can stop either of them alone. When they line up, they may declare a new mirror. The goal is to get both upright on their own mats, in the fewest moves possible, which is called *par*.

There are twenty-four listed rooms, any number of surprise rooms, and a workshop that works out a room's par as you build it. You can send a room to a friend as a link.

## Finish a first room
The game is written in Stet, whose pages are experimental. In this folder, run:

    stet run --watch

Open http://127.0.0.1:8080, which shows First Steps on a first visit, and press three arrow keys.

| Press | The line under the room says |
|-|-|
| → | Nora tumbles right onto her hands. Aron tumbles left onto his hands. |
| ↓ | Nora tumbles down onto her back. Aron tumbles down onto his back. |
| ↓ | Both twins are upright on their own mats! |

The page says "3 moves, right on par." and gives you three stars. Press "Next room" to go on, or "Watch par" to have the twins show you a shortest way.

You can also move by WASD, the buttons, a swipe, or a tap beside either twin. M declares a mirror, Z undoes, Y redoes, R restarts and H gives a hint.

## The rules
[SPEC.md](SPEC.md) is the owner's brief. These rules fill in what it leaves open.

### Moves and mirrors
- A room has one starting square and one mat for each twin. The twins start upright, lined up across the first mirror.
- A somersault goes one square up, down, left or right, and Aron's is the exact reflection of Nora's. Completing one lands a twin the next way up: feet, hands, back, feet. (With only two ways up, the square would decide which.)
- Walls and furniture stop a twin, and the mirror stops nobody. Twins who head for one square, or straight at each other, both stop, but one can follow into a square that the other is leaving.
- Twins who share a row, column or diagonal may declare the mirror halfway between them, unless it's there already. It may have the same slant as the old one, which is called a *slide*, and the button then says that it copies the same way.
- Declaring a mirror counts as a move. Hints, Undo, and a move in which both twins are stopped are free.

### Jacks
- Each jack-in-the-box, or *jack*, casts a pretend jack on the square that's its exact reflection in the current mirror, from either side and from the start. It casts none beyond a wall or onto furniture, and so none from on the glass. A room may have any number, written `j` in links.
- A pretend jack stops either twin as furniture does, even on a mat or a starting square, and casts nothing itself. Any new mirror, even a slide, moves them all at once. No twin is ever on a square with one.
- While a mirror is offered, an outline marks each square that would have a pretend jack, even one that has one now. The workshop draws pretend jacks whenever it draws the first mirror, and the list of rooms draws neither.
- Surprise rooms, and those from the workshop's Jumble, have no jack until Seeing Double has a best. From then on, about half have one or two among their eight pieces of furniture.

### Par, stars and scores
- Par, hints and the workshop's verdict are exact, with jacks too, and come in about a second at most, except on a slow device. A link's room gets its par afresh, and is called a surprise only if its par routine declares a mirror.
- Par earns three stars. Up to half as many moves again, or three more if that's greater, earns two. Any other finish earns one.
- The browser keeps each listed room's best score, which the finishing move itself saves.
- A saved score counts as none if it's below par or isn't a whole number, such as `"6"`, `4.5` or `null`, though `6.0` is 6. Its room then shows no best or stars, and counts as unfinished until a finish replaces the score. Every other score stands.
- If the saved scores aren't JSON, or not one can be read, the page starts with none. The next finish sets the old text aside under `pretend-mirror-scores.unread`.

### Coming back to a room
- A half-played room is as it was last left in its tab, with moves that can be undone, however you come back to it. Each tab has its own, which go when it's closed.
- That holds even when Back or Forward returns to an earlier load of the page. If a later load has changed that room's moves, or finished any room, Redo and the Undo of a restart are gone, as after a reload.
- No room opens already won. A finished room opens at its start with nothing to undo, even if it's chosen straight from its finish or its par show, and its best stands. Just opening and closing a dialog leaves the finish on the screen.

### One press too many
- For half a second after a move, Redo or the Undo of a restart brings a finish, the finish's buttons and the tools pause. A click, a tap, Enter or Space that begins in that time is dropped, even if it's let go later. Then the onward button has the focus.
- The keys Z, Y and R, the buttons at the top of the page and Back never pause. Leaving the finish ends the pause, and the end of the par show starts none.
- When a click or a tap opens a room or closes a dialog, a second one within 24 pixels and half a second does nothing, even if it's let go later. A press somewhere else counts, and ends the wait. Keys never wait or start a wait, and swipes and all other quick presses count.

### The workshop
- Putting something down changes just that square, except that a twin or a mat leaves the square where it was. Moving a wall keeps all that's still inside.
- The browser keeps the workshop's room with its Undo and Redo, even after the tab is closed, so Jumble doesn't ask first. They reach back 1,000 changes, and a new change ends what could be redone.
- Every tab shares them, so Undo takes back the latest change, whichever tab made it. If two tabs make changes within a few milliseconds, one change or the steps back may be lost, since a browser has no lock on its storage.
- If the saved changes are missing, can't be read or lead to some other room, the room still opens, with nothing to undo or redo. If they can't be saved, the page says so, and a reload may lose them.
- Undo, Redo, Jumble and the size buttons stay put when any of them is pressed, on every screen. For that the floor always has the same space, so a wide room on a phone has a gap above and below it.

### Keeping your place in a changed room
A tab's *try* is the latest room that it opened by "Play this room", as it was last left. A *place* is the twins' squares and ways up, the mirror and the count of moves.

- If the try is half-played and the workshop's room has changed, "Play this room" opens the changed room at the same place, and says so once. Changes, reloads and other rooms may come between. From then on it's a half-played room like any other.
- A place is kept only if that many moves can lead to it in the changed room, and it isn't the finish there. So none is kept in furniture, on a pretend jack, beyond a wall or out of reach. Undo takes back your own moves if those still lead there, and otherwise a *detour* of just as many, which favors your latest moves.
- No place is kept if the changed room is itself half-played in this tab, or if Jumble has been pressed in any tab since the try was opened, even if it was undone. The workshop's Undo and Redo are changes like any other, even across an earlier Jumble. When no place is kept, the room opens as it would from its link.
- A kept place stays with the homemade room. A listed or surprise room with the very same plan doesn't get it, or the moves that follow it.

## Limits
- The game has been tried only in Chromium.
- A tap on a square that's beside both twins leads Nora there, even if it's on one of Aron's arrows.
- With the browser's storage full, a change in the workshop can replace the saved room with no way back. The page says that it couldn't save, but only afterward.
- A homemade room shares its moves with a listed room of the same plan until a place is carried to it, so finishing the listed one also ends a half-played try.
- The letter keys do nothing on a Russian keyboard, though the arrows and the buttons still work.
- On a slow device, one tap in the workshop can hold the page for seconds: a 7 by 7 room with jacks took 2.5 with the processor slowed four times.

## What's proved
These hold for every room and every move, in the code that has the rules.

- **A room's start, each somersault, each mirror and each pretend jack's square** are as the rules say, and so is when a room is finished. A move counts exactly when it changes something, and the counted moves lead from the start to where the twins are. The twins never share a square, pass through each other, or stand in furniture, on a pretend jack or beyond a wall.
- **The search** for par and hints finds a shortest finish, and finds none only if there is none. It always ends, and never crashes. A link's par and its claim to be a surprise come from it.
- **Stars** follow their rule. A score is recorded only by a player's move, for a routine that finishes that listed room. The score is its count of moves. The better score is kept, one below par counts as none, and no other room's changes.
- **Kept moves** never make a routine that's already won. If they all count and pass no finish, it has just those moves.
- **In the workshop,** putting something down and moving a wall change only what they should, and each of the latest 100 changes can be undone and redone exactly.
- **A kept place** is one that its moves really lead to, and isn't a finish. It's found whenever your own moves all still count and lead there without passing a finish, unless Jumble or a half-played room rules it out. That it's the same place that you left is checked on every call. Only the workshop's buttons carry a place over, and that records no score.
- **Nothing is saved** except by the code for scores, half-played rooms, the try, the sound switch and the workshop.

The proofs assume that a page's vars behave as Stet says, and don't cover the JavaScript that Stet builds. That has one known fault: `==` can mistake an optional somersault for `some(Move.declare)`, so the page matches optional moves with `is`.

## What's only tested
Every other rule is only tested. So is the whole page around the rules: that a key, a button or a touch asks for the right thing, that the answer is what's drawn and saved, and that what's saved comes back. These are the parts that lie closest to a proof:

- The listed rooms' pars are written by hand, and a test compares each with the search.
- Tests check that every finish is recorded with the player's own moves, that nothing else overwrites the scores, and that damaged ones are left out.
- They check that the page opens the right routine on every way into a room, and that the workshop's Undo reaches back as far as 1,000 changes.
- They check which try a place comes from, that Jumble or a half-played room stops it, and that a detour is found whenever there's one.
- They check reading plans and links, and making surprise rooms.

Many tests play long random sessions, and compare the page after every step with model.tests, which has the rules written again and shares no code with the game.

No test checks how the animations look, how the sounds sound, or how long a search takes. Timed by hand in the release build, a 7 by 7 room with jacks and no finish took about half a second and up to 0.9, the slowest of 1,000 Jumbles took 0.33, and carrying on by a detour of 1,000 moves took about 0.5.

site/test/search_garbage.py counts the memory that a verdict, a link's par, a hint and a detour ask for, which catches one common way to slow them. So time any change to course.stet or the searches too. Single loads vary by more than 10%, so load the old and new builds by turns, 30 times each, and compare the medians.

## The code
    stet prove
    stet test --scripts    # takes about ten minutes, and needs Chromium and Python 3
    stet release           # writes site/dist, for any static host

The code is in site/src, and the styles are in site/styles. Start with routine.stet for the rules, game.stet for play, and arrival.stet for what happens when a player comes to a room.

| Files | What they have |
|-|-|
| geometry, plan, jacks, room, position, routine, place, scores, revisions | The rules and their claims, with no vars or views |
| solver, detour, course, proofs/ | The searches, the numbers that they work on, and why par is right |
| levels, surprise, puzzle | Where rooms come from |
| address, arrival | Which room is open, and every way into one |
| game, hints, par_show, events | Play in the open room, and what has just happened |
| unfinished, tryout, draft, progress | What's saved: half-played rooms, the try, the workshop's room and scores |
| keys, pointing, pause, second_press, sounds | Input and sound |
| scenery, furniture, acrobat, glass, start_picture, stage, attempt | The SVG playroom, and how a move is acted out |
| app, masthead, panel, commentary, finish, rooms_menu, help, builder | The rest of the page, where builder is the workshop |

A subject's tests are in the .tests file of its name. The others are encore.tests for the last six rooms, layout.tests for phones, session.tests for the long sessions, and builder_layout, builder_undo and builder_model for the workshop. They share helpers.tests. Page tests can only act out a Back that doesn't load the page again, so site/test/restored_page.py does that in Chromium.

Spec functions such as `has_room`, and the tests' models and plain searches, repeat the code on purpose. Don't merge one with the code that it checks.

From Stet's parts the page uses the look, icons, dialog, toasts, shortcuts, extra/undo and extra/gestures. The workshop leaves out extra/undo, whose steps can't be saved. The page leaves out tooltips, since the game is meant for fingers too.
