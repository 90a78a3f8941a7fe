# Love by Wrong Number

This is a small game of deduction for the browser. Forty thousand fax machines sleep on a dark office floor, and one is in love with yours. You draw across them, and your admirer faxes back the scrap of your drawing that it can see. From those scraps you work out where it sits, and dial its number before your roll of paper runs out.

## Play a game

Run this in the project's folder, and open http://127.0.0.1:8080 in a browser that has WebGPU.

    stet run

1. **Draw.** Drag a long stroke across the floor, and lift the pen. The machines under it wake up and glow green.
2. **Read the reply.** It comes to the tray, and shows the seven by seven squares around your admirer, lit or dark. The machines that could still be the one begin to blush.
3. **Draw again,** over some of those that blush, until a reply shows the edge of a stroke.
4. **Find the place.** Tap the floor to zoom in, press "Trace" under that reply, and slide the tracing along your drawing until every square agrees.
5. **Dial.** Press "Dare to dial" on the card of the machine under the tracing's heart. A wrong number sends a lunch menu, which uses up paper. The right one throws a streamer across the room, and your correspondence unrolls as a keepsake that you can print.

To see a whole game first, open http://127.0.0.1:8080/?seed=42, press "Watch Cupid", and wait about a minute. The top of the floor then says "It was ext. 29697, in Lost Property." The roll shows 24.73 m, and the keepsake says "6 drawings, 0 lunch menus, 5.27 m of paper".

## What's proved, and what's only tested

It's proved that the game is fair, for every seed and every order of moves. Every reply is true, the admirer never moves, its number and no other wins, the paper adds up, and the roll is long enough for a thoughtful player. The controls, the timers, the picture, the layout, saving and what you hear are only tested. Each rule below is listed as one or the other, and [the limits of both](#the-limits-of-the-checks) come after them.

    stet prove
    stet test --scripts   # needs Chromium, and Python 3 for the scripts

## The rules

### The floor and the roll

Proved:

- The floor has exactly 40,000 machines, and no two share a number. The admirer is one of them, isn't yours, and sees at least three dozen desks, counting its own.
- Until the next floor, no move changes the admirer or the floor, puts paper back on the roll, or alters an earlier page.
- The paper on the roll and in the correspondence always adds up to one roll.
- The roll is long enough. From a full roll, the player in [thoughtful.stet](site/src/rules/thoughtful.stet) pays for every reply, always wins with its one call, and has more than two menus' worth of paper left.

Only tested:

- `/?seed=7` chooses the floor plan and the sweetheart, and the same seed gives the same game. A new floor is ready in finite time.
- The roll is 30 m long. A drawing takes 30 cm, and 3, 2 or 1 mm for each square that the broad, felt or fine nib travels. A menu takes 1.5 m, or all that's left.

### Drawing

Proved:

- A stroke is a run of dabs, which are discs that are 15, 5 or 1 squares wide. While no tracing is out, each move of the pen leaves no gaps until it runs dry, puts no ink off its line, and never costs more than the roll has left.
- Ink stays until it's answered or taken back, and sending or dialing always gets it answered.
- An unfinished stroke can be taken back just while its first ink is a pointer's, and is less than half a second old. Earlier strokes stay, and so does any part that has been sent and paid for.
- Putting a drawing to sleep, or showing an earlier one again, is free and changes no page or gossip.

Only tested:

- A drag draws, and the drawing is sent once the pen has been lifted for a moment, even over the tray. A slanting stroke is straight, and a stroke is in one piece even if the view moves under it.
- A second finger or an interrupted touch takes a stroke back if it can, as when a pinch begins. Otherwise the stroke ends there, as if you had lifted the pen.
- Putting a drawing to sleep darkens the floor, so that the blushes show, until you show, trace or begin a drawing.

### Replies, gossip and advice

Proved:

- Every reply shows the same seven by seven squares, the right way up, with the admirer in the middle. It has a desk just where the floor does, which is lit just when a dab of that drawing covers it.
- A cover note is of the right kind for its picture: all dark, all lit, partly lit with the admirer lit, or lit only nearby. That last kind names a side just when all of the light is on that side.
- The gossip suspects exactly the machines that aren't yours, haven't sent a menu, and would have seen light in the same drawings as the admirer. So it never rules out the admirer, and reading the pictures is up to you. While the game is on, the suspects and no others are chosen to blush.
- While the game is on, the display's advice is "Too little paper to draw" just when no nib would work. With more paper, it says to slide the tracing just while one is out. Failing that, it suggests tracing an edge just when the newest page is a reply with lit and dark desks.

Only tested:

- The blushes show only from your first drawing or menu.
- The display shows no advice while you're drawing or Cupid has the pen.

### Picking and dialing

Proved:

- While the game is on, the admirer's number wins, and no other does. A stranger's number adds one menu, under the number dialed, and no other call costs anything.
- Nobody loses with paper left, so there's always a last call. A call counts as the last just when the game is on, 1.5 m or less is left after any unsent drawing, and the machine isn't yours and hasn't sent a menu. A new wrong number loses the game on a last call, and on no other.

Only tested:

- A tap from afar zooms in, and the next picks a machine. That brings up its card, and a frame that shows what it can see.
- The card dials the picked machine, and warns of a last call, as an alert for a screen reader too.
- You pay only for a call that you or Cupid dialed and left to ring. Escape hangs up, wherever the focus is, and so does closing the card.
- A tap never presses the card that it brings up, and nor does a double tap. The card takes no tap or click that begins less than half a second after one on the floor has ended, and within 30 pixels of it, though it takes a key at once.

### The view and the keys

These are all only tested:

- Scroll or pinch to zoom. To move, drag with Shift, the right button, two fingers or the hand. If the browser asks for reduced motion, the camera cuts in place of gliding.
- No tool, key or lost GPU refills the roll or changes the admirer.
- The keys alone can draw and win. The arrows move a crosshair, and draw while Space is held. Enter taps there, and `+`, `-` and `0` zoom.
- After you press any of the card's buttons, the arrows and X act as they do on the floor. The pencil's button keeps Enter and Space until you use one of those.

### Tracing

While the game is on, "Trace" lays a see-through copy of a reply, or of the first page, on the floor. A yellow ring is a lit desk, a blue box is a dark one, a white slash is no desk, and the heart is your admirer. Judging whether it fits is up to you.

Proved:

- A tracing has exactly its page's 49 squares, the right way up, and the drawing that's lit is the one that its page answered. On the admirer, every square agrees with the floor.
- Laying one sends a drawing that's waiting. Apart from that, laying, sliding, swapping or putting it away changes no paper, page or gossip. There's no new ink while it's out, and no tracing once the game is over.
- Only a slide moves it. That takes its middle to the square asked for, or the nearest one on the floor, whoever is there, so the rest may hang over the edge. A menu that doesn't end the game leaves it as it was.

Only tested:

- It lands on a machine that's ringing, or else on the picked machine if that's in view, or else in the middle of the view. There's only one, so "Trace" or "Show this drawing again" on another page swaps the picture and the drawing.
- Dragging it slides it by whole squares, even with the hand, and a tap on the floor brings its middle there. Any other drag moves the view, as do Shift, the right button and two fingers.
- The crosshair is on its middle. The arrows move both, one square at a time whenever you're close enough to pick. The view follows, as it does if you press "Trace" while it's out of sight.
- The machine under its middle is the picked one. While a call rings, the tracing stays on that number, and it's still out after hanging up.
- Its page's button, a nib, Cupid, Escape or closing the card puts it away, though during a call those last two only hang up. The machine is no longer picked, and the drawing stays lit. Putting the drawing to sleep puts it away too. "Put away", a nib and sleep never hang up, and a ringing machine keeps its card.

### The pencil

Proved:

- The pencil changes nothing but the cross on the one machine that it's used on. If that machine has a cross, the pencil rubs it out. If not, it makes one just when the game is on and the machine isn't yours and hasn't sent a menu, so it treats the admirer like anyone else.
- A new game has no crosses, and nor has one that's over. In between, no move but the pencil's adds or removes one, so a machine keeps its cross even through its own menu.
- A crossed-off machine still blushes, since the gossip can't see your pencil. The number left to try counts the blushing machines that have no cross, and is given just when a blushing machine is crossed off.

Only tested:

- "Cross off" and "Rub out" on the card use the pencil on the picked machine, which stays picked. So does X, while the floor or the card has the keys, and holding it down counts once. None of them works while a call rings.
- A crossed-off machine's card has no "Dare to dial", and a second press of the pencil's button lands on that same button.
- The cross is red, and shows up close, on a lit machine or a dark one, and through a tracing.

### Cupid

Proved:

- Cupid's search always finds a suspect that hasn't sent a menu, and that fits the reply to every drawing. It chooses a crossed-off one only if all that fit are crossed off, the admirer among them.

Only tested:

- "Doodle for me" draws one doodle, which can spend the last of the paper, and "Watch Cupid" plays the whole game. Either hangs up a call that's ringing.
- Cupid dials what its search finds, and thinks again if you use the pencil while it's on its way. Its hearts and squiggles win on the forty floors that are tried. But it doesn't compare the first page, and it can lose, as it may if you've crossed off your admirer.
- "Stop Cupid", a press on the floor or "Trace" stops it, sends what it has drawn and hangs up its call. Any button or key that hangs up that call stops it too. Once it's stopped, it spends nothing more.

### The ending and the keepsake

Proved:

- The next floor opens only once the game is over, and has a full roll.
- The keepsake's copy of a drawing has room for all of its ink, and for the admirer.

Only tested:

- After either ending, "Next floor" is offered once the keepsake has unrolled. The keepsake doesn't follow you upstairs, and reminds you to print it.
- Printing gives every page: the keepsake's if it's open, and otherwise the tray's. That reminder, a tracing and the crosses are never printed.

### Saving and leaving

These are all only tested:

- A tab keeps its game, with its crosses, until it's closed or you make a move or a cross on another floor. Unless the seed is another whole number, the saved game goes on. With neither a seed nor a saved game, the floor is random, and is kept only from its first move. To play a floor afresh, open it in a new tab.
- On one floor in one tab, a reload, Back and Forward all show the same game. None gives paper back, loses a page or undoes an ending, unless the page has said that the browser can't save.
- Leaving the page hangs up a call and stops Cupid, and a stroke that's under way is paid for and answered.
- Coming back loads the page again. Like a reload, that lights the newest drawing, puts a tracing away, turns Sound on, and starts the wait for the keepsake again.

### Sound

It's proved that playing a tune while Sound is off starts no tone. The rest is only tested:

- Sound stops within a tenth of a second when you turn it off, and so does a call's when you hang up.
- While it's on, any press or key starts it, or resumes it if the browser has suspended it. A tune that was cut short or missed is never played later.

### Screens

These are all only tested:

- The game fits screens from 320 by 450 pixels upright, and from 480 by 320 on their side, with a mouse or a touch screen. On those, no control covers another, even with a last call's warning, and all five digits of a number show. A card with no warning leaves the machine in the middle of the view in sight.
- A whole reply shows if the longer side is 568 pixels or more. On a smaller screen, you scroll to see all of a page.
- One zoom is enough to pick, by a tap or Enter, on screens down to 100 by 60 pixels.

## The limits of the checks

The compiler checks which code can make each move, by the claims in [app.stet](site/src/app.stet). Every drawing and call goes through a [Session](site/src/rules/session.stet), which keeps the proved rules. Only opening the page or going upstairs starts a game, and only a press on the floor or an interrupted touch takes ink back. Only the card, the keys and reading back a saved game use the pencil. In play, a call, the pencil and a slide of the tracing each go through one function, which knows if a call is ringing.

The proofs stop here:

- They're about calls that return. Only the thoughtful player is proved to finish, and only it and Cupid's search are proved not to panic. Other indexes and sums are checked at run time wherever the compiler can't show that they're safe. No proved rule rests on such a check.
- They start from moves in whole squares. Turning a pointer or the keys into those, joining them into a stroke, and saying whose ink it is and when, are only tested. They know nothing of picking or ringing.
- They cover each method of the session, and not the var that holds it. That's private to [game.stet](site/src/game.stet), which never assigns to it, but no claim would stop it from doing so.
- They say nothing of how or when an answer is drawn or worded: the floor, the blushes, the pages, the display, the count at the top or a note's jokes.
- They cover one open page. A saved game is read back by playing its moves, so it's a game by the rules, but that it's the same game is only tested.

For the picture, tests on a software GPU look for the machines in each mood, the furniture, the polishers, the guides, the crosses, the streamer, the confetti and all 49 squares of a tracing. Others read back the pages, the gauge and the count, and measure the keepsake's copy of a drawing. The scripts in test/ do what a page test can't. They read the pixels of the replies and the keepsake, record the sound, drag with the right button, and go Back and Forward to pages that Chromium has kept alive.

The page has been tried only in Chromium, so the [strict browser](test/strict_browser.py) that one script listens in is an imitation, and not Safari. No person has listened to the sound, or tried a real GPU, a real printer or a screen reader. Forced colors, as in Windows' contrast themes, aren't supported.

## The code

It's all in site/src.

| | |
|-|-|
| rules/ | The game, in whole numbers, with most of the claims. Start with courtship.stet, and then session.stet, which also keeps the tracing and the crosses. |
| scene/ | What the GPU draws. There are no images, since shaders cut out every shape. Start with scene.stet. |
| views/, words/ | The fax pages and the controls, and what's written on them. The replies are SVG, so that they can be printed. |
| controls, keys, escape, focus | Input: the mouse and the fingers, the keyboard, all that Escape does, and giving the floor the keys. |
| pen, picking, phone, tracing, pencil | One file for each thing that the player does. |
| The rest | game.stet holds and saves the session, stage.stet runs each frame, and leaving.stet deals with Back and Forward. The others are mostly Cupid, the camera and the sound. |

A file's tests are beside it. The page's tests share three files of helpers: tabs.tests opens, plays and reads a game, visits.tests looks at the floor on a GPU, and floor_42.tests has the machines and the drawings that they use. Tests that look at the floor are slow, so run one file at a time as you work, as in `stet test site/src/escape.tests`.

The page uses Stet's look, icons, dialog, tooltips, extra/gestures and extra/zoomable's buttons. It leaves out `Zoomable` itself, which enlarges a finished picture and takes every drag, where this one is redrawn at each zoom and a drag is a stroke. It leaves out shortcuts, since Space is held and the keys belong to the floor and its card, apart from Escape during a call or with a tracing out. It leaves out toasts, since news comes by fax.
