# Love by Wrong Number

Forty thousand fax machines sleep on a dark office floor, and one is in love with yours. Draw across them, and those under your stroke wake up. Your admirer replies with a streaky picture of the seven by seven squares around it. Work out which part of your drawing that is, zoom in, and dial. A wrong number sends a lunch menu. The right one throws a streamer across the room, and your correspondence unrolls as a keepsake that you can print.

    stet run     # serves it at http://127.0.0.1:8080, for a browser that has WebGPU
    stet test
    stet prove

## Playing

- **Drag** to draw, with a broad, felt or fine nib. The drawing is sent when you lift the pen for a moment. Any earlier one can be shown again for free.
- **Scroll or pinch** to zoom. To move, drag with Shift, the right button, two fingers or the hand.
- **Tap** to zoom in, and again to pick a machine. A frame shows what it can see, to compare with a reply. The keys are the arrows, `+`, `-`, `0`, and Enter to tap the middle.
- **Machines blush** while they could still be the one. That gossip knows only your wrong numbers and whether each reply had any light in it, so reading the pictures is up to you.
- **Cupid** will draw one doodle for you, or play the whole game while you watch.

The roll is 30 m long. A drawing takes 30 cm, and 1 to 3 mm for each square that the nib travels. A menu takes 1.5 m, or all that's left, and you lose when one uses up the roll. So there's always a last call.

`/?seed=7` chooses the floor plan and the sweetheart. A game isn't saved, so reloading starts afresh.

## The rules that it keeps

These are proved, for every seed and every way of playing:

- The floor has exactly 40,000 machines. The admirer is one of them, and isn't yours.
- No drawing or call moves the admirer. While the game is on, its number wins, and no other does.
- Every reply shows the same seven by seven squares, the right way up, with the admirer in the middle. It has a desk just where the floor does, which is lit just when a dab of that drawing covers it.
- A drawing is answered whenever the game is on and the roll can pay for it. The paper on the roll and in the correspondence always adds up to one roll.
- The gossip never rules out the admirer.
- The roll is long enough. The player in [thoughtful.stet](site/src/rules/thoughtful.stet) draws straight lines and reads only the replies. From a full roll it always wins, with more than two menus' worth of paper left.

These are only tested:

- A new floor is ready in finite time, the same seed gives the same game, and the admirer can see at least three dozen desks.
- Each nib's dab has the right size and price, and a drag leaves no gaps.
- The gossip does rule out other machines, and the cover notes agree with their pictures.
- Cupid's hearts and squiggles win too, on forty floors.
- The screen shows what the rules say. Tests on a software GPU look in the picture for sleeping, waking, blushing and sulking machines, the furniture, the polishers, the guides, the streamer and the confetti, and read back the replies, the menus, the gauge and the keepsake.

Nobody has listened to the sound, or tried the page on a real GPU or a real printer.

## The code

It's all in site/src.

| | |
|-|-|
| rules/ | The game, in whole numbers, with all of the claims. Start with courtship.stet. |
| scene/ | What the GPU draws. There are no images, since shaders cut out every shape. Start with scene.stet. |
| views/, words/ | The fax pages and the controls, and what's written on them. The replies are SVG, so that they can be printed. |
| The rest | The page's state and its input, Cupid, the camera and the sound. stage.stet runs each frame. |

The page uses Stet's look, icons, dialog, tooltips, extra/gestures and extra/zoomable's buttons. It leaves out `Zoomable` itself, which enlarges a finished picture and takes every drag, where this one is redrawn at each zoom and a drag is a stroke. It leaves out shortcuts, since extra/gestures has all but two of the keys, and toasts, since news comes by fax.
