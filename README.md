# Love by Wrong Number

Forty thousand fax machines sleep on a dark office floor, and one is in love with yours. Draw across them, and those under your stroke wake up. Your admirer replies with a streaky picture of the seven by seven squares around it. Work out which part of your drawing that is, zoom in, and dial. A wrong number sends a lunch menu. The right one throws a streamer across the room, and your correspondence unrolls as a keepsake that you can print.

    stet run              # serves it at http://127.0.0.1:8080, for a browser that has WebGPU
    stet test --scripts   # needs Chromium, and Python 3 for the scripts
    stet prove

## Playing

- **Drag** to draw, with a broad, felt or fine nib. The drawing is sent when you lift the pen for a moment. Any earlier one can be shown again for free. Putting it to sleep is free too, and darkens the floor, so that the blushes show, until you show, trace or begin a drawing. A reload lights the newest.
- **Scroll or pinch** to zoom. To move, drag with Shift, the right button, two fingers or the hand.
- **A second finger,** or an interrupted touch, takes a stroke back only if its first ink is less than half a second old, as when a pinch begins. An older stroke ends there, and is paid for and sent as if you had lifted the pen. Earlier strokes stay.
- **Tap** to zoom in, and again to pick a machine. A frame shows what it can see, to compare with a reply. On any screen, one zoom is enough.
- **A double tap** never presses the card. It takes no tap or click that begins less than half a second after one on the floor has ended, and within 30 pixels of it. The keys aren't held up.
- **With a keyboard,** the arrows move a crosshair, and draw while Space is held. Enter taps there, Escape hangs up, and `+`, `-` and `0` zoom. After you press any of the card's buttons, the arrows and X act as they do on the floor. The pencil's button keeps Enter and Space until you use one of those.
- **Machines blush,** from your first drawing or call, while they could still be the one. That gossip knows only your wrong numbers and whether each reply had any light in it, so reading the pictures is up to you.
- **Cupid** will draw one doodle for you, or play the whole game while you watch. "Doodle for me" and "Watch Cupid" hang up a call that's ringing, and a doodle can spend the last of the paper. Stopping Cupid sends what it has drawn, and hangs up its call. Hanging up that call, by Escape or by closing the card, stops it too, and costs nothing.
- **Sound** stops within a tenth of a second when you turn it off, and so does a call's when you hang up. While it's on, any press or key starts it, or resumes it if the browser has suspended it. A tune that was cut short or missed is never played later. A reload turns Sound on.

The roll is 30 m long. A drawing takes 30 cm, and 1 to 3 mm for each square that the nib travels. A menu takes 1.5 m, or all that's left, and you lose when one uses up the roll. So there's always a last call. With 1.5 m or less left, counting a drawing that hasn't been sent, a machine's card warns of it, unless that machine is yours or you have its menu.

After either ending, "Next floor" is offered once the keepsake has unrolled, and a reload starts that wait again. The keepsake doesn't follow you upstairs, and says so. Print it to keep it.

`/?seed=7` chooses the floor plan and the sweetheart. With no seed, the floor is random, and is kept only from its first move. A tab keeps its game through a reload, until it's closed or you make a move on another floor. To play a floor afresh, open it in a new tab.

Back and Forward show just the game that a reload would. On one floor in one tab, none of the three gives paper back, loses a page or undoes an ending, unless the page has said that it can't save. Leaving the page hangs up a call and stops Cupid, and a stroke that's under way is paid for and answered. Coming back loads the page again.

The game fits screens from 320 by 450 pixels upright, and from 480 by 320 on their side. On those, no control covers another, even with a last call's warning, and a card with no warning leaves the machine in the middle of the view in sight. The tray gives up room for that, so on a short screen you have to scroll to see all of a page. Forced colors, as in Windows' contrast themes, aren't supported.

### Tracing

While the game is on, "Trace" lays a see-through copy of a reply, or of the first page, on the floor. A yellow ring is a lit desk, a blue box is a dark one, a white slash is no desk, and the heart is your admirer. The floor shows the drawing that the page answered, so on your admirer every square agrees. Judging that is up to you. Tracing is free, and the display suggests it when the newest page is a reply with both lit and dark desks.

- **It lands** on the picked machine if that's in view, and otherwise in the middle of the view. A drawing that's waiting is sent first, and Cupid stops. There's only one, so "Trace" or "Show this drawing again" on another page swaps the picture and the drawing, and leaves it where it is.
- **Drag it** to slide it by whole squares, even with the hand. Any other drag moves the view, as do Shift, the right button and two fingers, and nothing draws. A tap on the floor brings its middle there. The rest of it may hang over the edge.
- **With a keyboard,** the crosshair is on its middle. The arrows move both, and the view follows, as it does if you press "Trace" while it's out of sight. They go one square at a time whenever you're close enough to pick a machine.
- **Dial** from the card of the machine under its middle. While a call rings, it stays on that number, and one that's laid then lands there. It's still out after a menu, or after hanging up.
- **Put it away** by its page's button, a nib, Cupid, Escape or the button that closes the card. During a call, those last two only hang up. The machine is no longer picked, and the drawing stays lit. Putting the drawing to sleep, an ending or a reload puts it away too, and it's never printed. "Put away", a nib and sleep never hang up, and a ringing machine keeps its card.

### The pencil

While the game is on, "Cross off" on a machine's card puts a pencil cross on it, unless it's yours or you have its menu. The machine stays picked, and any tracing stays put. The pencil never costs paper, leaves ink or changes a page, and a cross is only ever on a machine that you chose.

- **The cross** is red, and shows up close, on a lit machine or a dark one, and through a tracing.
- **Its card** has "Rub out", which undoes that, and no "Dare to dial".
- **With a keyboard,** X crosses off or rubs out the picked machine, while the floor or the card has the keys. Holding it down counts once. While a call rings, neither X nor the button does anything.
- **The count** at the top says how many are left to try, while a blushing machine is crossed off. The gossip can't see your pencil, so that machine still blushes.
- **Cupid** passes over the machines that you've crossed off, for as long as any other fits every reply. So a cross on your admirer can lose it the game. If every machine that fits is crossed off, it goes on dialing those, and rubs nothing out. One that sends a menu keeps its cross.
- **Crosses last** through drawings, menus and a reload, and so count as a move on their floor. They go when the game ends, and are never printed.

## The rules that it keeps

### Proved

These hold for every seed and every order of moves. They're about the game's rules, and [stop short](#where-the-proofs-stop) of the controls, the picture and saving.

- The floor has exactly 40,000 machines, and no two share a number. The admirer is one of them, isn't yours, and sees at least three dozen desks, counting its own.
- Until the next floor, no move changes the admirer or the floor, puts paper back on the roll, or alters an earlier page. The next floor opens only once the game is over, and has a full roll.
- While the game is on, the admirer's number wins, and no other does. A stranger's number adds one menu, under the number dialed, and no other call costs anything. Nobody loses with paper left.
- Every reply shows the same seven by seven squares, the right way up, with the admirer in the middle. It has a desk just where the floor does, which is lit just when a dab of that drawing covers it. A dab is a disc that's 15, 5 or 1 squares wide.
- A cover note is of the right kind for its picture: all dark, all lit, partly lit with the admirer lit, or lit only nearby. That last kind names a side just when all of the light is on that side.
- While no tracing is out, each move of the pen leaves no gaps until it runs dry, puts no ink off its line, and never costs more than the roll has left. Ink stays until it's answered, except that an unfinished stroke can be taken back. Sending or dialing always gets it answered.
- A stroke can be taken back just while its first ink is less than half a second old. Any part of it that has already been sent stays, and is paid for.
- A call counts as the last just when the game is on, 1.5 m or less is left after any unsent drawing, and the machine isn't yours and hasn't sent a menu. A new wrong number ends the game on a last call, and on no other.
- Playing a tune while Sound is off starts no tone.
- While the game is on, the display's advice is "Too little paper to draw" just when no nib would work. With more paper, it says to slide the tracing just while one is out. Failing that, it points out an edge just when the newest page is a reply with lit and dark desks. The display shows no advice while you're drawing or Cupid has the pen.
- A tracing has exactly its page's 49 squares, the right way up, and the drawing that's lit is the one that its page answered. On the admirer, every square agrees with the floor.
- Laying a tracing sends a drawing that's waiting. Apart from that, laying, sliding, swapping or putting it away changes no paper, page or gossip, and nor does putting a drawing to sleep. There's no new ink while it's out, and no tracing once the game is over.
- Only a slide moves a tracing. That takes its middle to the square asked for, or the nearest one on the floor, whoever is there. A menu that doesn't end the game leaves it as it was.
- The pencil changes nothing but the cross on the one machine that it's used on: no paper, ink, page, gossip or tracing. If that machine has a cross, the pencil rubs it out. If not, it makes one just when the game is on and the machine isn't yours and hasn't sent a menu, so it treats the admirer like anyone else.
- A new game has no crosses, and nor has one that's over. In between, no move but the pencil's adds or removes one.
- The number left to try counts the blushing machines that have no cross. It's given just when a blushing machine is crossed off.
- The paper on the roll and in the correspondence always adds up to one roll.
- The gossip suspects exactly the machines that aren't yours, haven't sent a menu, and would have seen light in the same drawings as the admirer. So it never rules out the admirer. While the game is on, the suspects and no others are chosen to blush. The floor shows that only from your first drawing or menu.
- The roll is long enough. From a full roll, the player in [thoughtful.stet](site/src/rules/thoughtful.stet) pays for every reply, always wins with its one call, and has more than two menus' worth of paper left.
- Cupid always finds a suspect to dial that hasn't sent a menu, and that fits the reply to every drawing. It chooses a crossed-off one only if all that fit are crossed off, the admirer among them. It doesn't compare the first page, and it can lose.
- The keepsake's copy of a drawing has room for all of its ink, and for the admirer.

The compiler also checks which code can make each move, by the claims in [app.stet](site/src/app.stet):

- Every drawing and call goes through a [Session](site/src/rules/session.stet), which keeps the rules above.
- Only opening the page or going upstairs starts a game.
- Only a press on the floor or an interrupted touch takes ink back.
- Only the card, the keys and reading back a saved game use the pencil.
- In play, the pencil, every call and every slide of a tracing go through [the phone](site/src/phone.stet), which knows if a call is ringing.

### Where the proofs stop

- They're about calls that return. Only the thoughtful player is proved to finish, and only it and Cupid's search are proved not to panic. Other indexes and sums are checked at run time wherever the compiler can't show that they're safe. No rule above rests on such a check.
- They start from moves in whole squares. Turning a pointer or the keys into those, joining them into a stroke, giving each its time, and the timers that send a drawing and end a call, are only tested.
- They know nothing of picking or ringing. That dialing and the pencil act on the machine that you picked, that you pay only for a call that you or Cupid dialed and left to ring, and that you can't use the pencil or slide the tracing while a call rings, are only tested.
- They cover each method of the session, and not the var that holds it. That's private to [game.stet](site/src/game.stet), which never assigns to it, but no claim would stop it from doing so.
- They say nothing of how an answer is drawn or worded: the floor, the pages, the count at the top or a note's jokes.
- They cover one open page. A saved game is read back by playing its moves, so it's a game by the rules, but that it's the same game is only tested. So are Back and Forward.

### Only tested

- A new floor is ready in finite time, and the same seed gives the same game.
- The prices are those above, and a slanting stroke is straight.
- A drawing is sent once the pen has been lifted, even over the tray. The tools, the keys and a lost GPU leave the roll and the admirer alone.
- Once a tap or Enter has zoomed in, the next can pick, on screens down to 100 by 60 pixels.
- A stroke is in one piece even if the view moves under it, and the keys alone can draw and win.
- A stroke that a touch has ended is answered, and Escape hangs up a call wherever the focus is.
- A tracing lands, slides and is put away as described above, by the mouse, a finger and the keys, and stays on a number that's ringing. Tests read all 49 squares back from the GPU's picture, with what's beneath them, over the admirer and over strangers. No test drags with the right button.
- The card's button and X use the pencil on the picked machine, and not while a call rings. A crossed-off machine can't be dialed from its card, and a second press of the button lands on the same one.
- Tests find both strokes of a cross in the GPU's picture, on lit and dark machines and under each mark of a tracing, and find none after a win or on the next floor. Crosses last through a reload, as does rubbing out the last one, and aren't printed.
- The arrows and X work after each of the card's buttons, whether a mouse, a finger or a key pressed it.
- Cupid dials what its search finds, and thinks again if you use the pencil while it's on its way.
- A finger's tap never presses the card that it brings up, and nor does the second half of a double tap or a double click.
- The card shows its warning on a last call, as an alert for a screen reader. "Next floor" waits for the keepsake, whose reminder isn't printed.
- A reload keeps the game, after any kind of turn or during a stroke. If the browser can't save it, the page says so.
- So do Back and Forward, and nothing carries on. [One script](test/going_back.py) checks that on pages that Chromium has kept alive, or with another site in between, and [another](test/wandering.py) leaves at random, during every kind of move.
- Cupid's hearts and squiggles win too, on forty floors. Once it's stopped, it spends nothing more, and any button or key that ends its call stops it.
- The floor, the controls, the warning, all five digits and the card's buttons fit the screens given above, with a mouse or a touch screen, and the middle of the view stays in sight. A whole reply shows if the longer side is 568 pixels or more. On a smaller screen, you can scroll to all of a page.
- Printing gives every page: the keepsake's if it's open, and otherwise the tray's.
- The floor looks as the rules say. Tests on a software GPU look in the picture for sleeping, waking, blushing and sulking machines, the furniture, the polishers, the guides, the streamer and the confetti.
- So do the pages. Tests read back the replies, the menus, the gauge and the gossip's count, and measure where the keepsake puts the ring, the drawing and the rooms.
- [A script](test/printed_pages.py) reads the pixels of one whole game. Each square of each reply has to look lit, dark or empty as it should, through the streaks: in the tray, in the keepsake and with the styles for printing. The ring and the ink have to show too.
- Two more record the sound's samples. [One](test/silence.py) listens for silence after muting and hanging up. [The other](test/strict_browser.py) lets the sound resume only during a press, and listens for the right tunes and no late ones.

The page has been tried only in Chromium, so that strict browser is an imitation, and not Safari. No person has listened to the sound, or tried a real GPU, a real printer or a screen reader.

## The code

It's all in site/src.

| | |
|-|-|
| rules/ | The game, in whole numbers, with most of the claims. Start with courtship.stet, and then session.stet, which also keeps the tracing and the crosses. |
| scene/ | What the GPU draws. There are no images, since shaders cut out every shape. Start with scene.stet. |
| views/, words/ | The fax pages and the controls, and what's written on them. The replies are SVG, so that they can be printed. |
| The rest | The page's state and its input, Cupid, the camera and the sound. stage.stet runs each frame, and leaving.stet deals with Back and Forward. |

The page uses Stet's look, icons, dialog, tooltips, extra/gestures and extra/zoomable's buttons. It leaves out `Zoomable` itself, which enlarges a finished picture and takes every drag, where this one is redrawn at each zoom and a drag is a stroke. It leaves out shortcuts, since Space is held and the keys belong to the floor and its card, apart from Escape during a call or with a tracing out, and toasts, since news comes by fax.
