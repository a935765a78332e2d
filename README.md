# The Pretend Mirror

A puzzle in a web page. Nora and Aron are pretending to be each other's reflection in a cluttered playroom. You somersault Nora, Aron makes the mirrored move, and furniture can stop either of them alone. When they line up, they may declare a new mirror. Get both upright on their own mats, in par if you can.

There are eighteen rooms, any number of surprise rooms, and a workshop that works out the par of a room as you build it. A room can be sent to a friend as a link.

    stet run --watch    # serves it at http://127.0.0.1:8080
    stet test           # some of the tests need Chromium
    stet prove
    stet release        # writes site/dist, for any static host

It's written in Stet, whose pages are experimental. It has been tried only in Chromium.

## How to play
Move with the arrow keys, WASD, the buttons, a swipe, or a tap beside either twin. M declares a mirror, Z undoes, Y redoes, R restarts and H gives a hint. After a finish, the twins can show you the par routine. Best scores and the workshop's room are kept in the browser, but a half-played room doesn't outlast a reload.

## The rules
[SPEC.md](SPEC.md) is the brief. Where it's silent, these were chosen.

- A somersault goes one square up, down, left or right, and lands a twin the next way up: **feet, hands, back, feet.** With only two ways up, the square would decide which, and "upright" would add nothing to the puzzle.
- Walls stop a twin as furniture does. The mirror stops nobody. Twins who head for one square, or straight at each other, both stop, but one can follow into a square that the other is leaving.
- The twins start lined up across the first mirror.
- Declaring a mirror counts as a move. A move in which both twins are stopped doesn't. Hints and Undo are free.
- A mirror with the same slant in a new place may be declared too. The button says that it copies the same way.
- Par earns three stars. Up to half as many moves again, or three more if that's greater, earns two. Any other finish earns one.

## What's proved
These hold for every room and every move. They're about the rules' code, since no claim covers what a page draws.

- **Aron's direction is the exact reflection of Nora's** in the current mirror: the part along the glass is kept, and the part through it is reversed. Twins who are each other's reflection stay so if both complete a somersault.
- **Only a completed somersault changes which way up a twin is,** and every completed one does. It's completed exactly when its square is clear and the other twin isn't in the way.
- **A new mirror is offered exactly when the twins share a row, column or diagonal** and aren't already facing each other across the current one. It lies halfway between them, at a right angle, and the mirror moves in no other way.
- The twins never share a square, pass through each other, or stand on a square that isn't clear. Which squares count as clear is only tested.
- A room is finished exactly when both twins are upright on their own mats, and the moves that are counted are ones that lead from the start to where the twins are.
- A finish earns three stars exactly when it's within par, and recording a score never worsens a best one.

Each routine that the search finds, for a hint or a par, is checked on every call by replaying it under those rules.

## What's only tested
- That the search finds a *shortest* routine, and finds one whenever there is one. It's compared with a plainer search on small jumbled rooms, and each listed room's par is compared with it.
- Reading plans and links, the workshop, and making surprise rooms.
- The page. Tests read back the twins, mirrors, arrows, counts and stars that it draws, and finish every listed room by its hints. They also try interrupted gestures, two tabs at once, damaged links and saves, and phone screens.

No test checks how the animations look or how the sounds sound.

## The code
It's in site/src, with the styles in site/styles.

| Files | What they have |
|-|-|
| geometry, plan, room, position, routine, scores | The rules and their claims, with no vars or views |
| solver, levels, surprise, puzzle | The search, and where rooms come from |
| game, draft, progress, address | The page's state |
| keys, pointing, sounds | Input and sound |
| scenery, furniture, acrobat, glass, stage, attempt | The SVG playroom, and how a move is acted out |
| app, masthead, panel, commentary, finish, rooms_menu, help, builder | The rest of the page |

From Stet's parts it uses the look, icons, dialog, toasts, shortcuts, extra/undo and extra/gestures. It leaves out tooltips, since the game is meant for fingers too, so what needs explaining is said on the page.
