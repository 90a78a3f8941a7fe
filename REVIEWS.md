# Reviews

## 2027-01-08, after the pencil

I played the built page in Chromium 156, with a software GPU, by mouse, touch and keys. About 10,000 random steps on floor 42, with reloads, were checked against a separate model of the replies, the roll and both counts, and agreed with it. I also tried double presses, Escape during calls, extreme and malformed seeds, full storage, Back and Forward, three phone screens, and reading back and printing a game of 99 drawings, saved with 39,998 crosses. I didn't try the sound, a real GPU or another browser.

### One bug

**The browser's Back button can bring back an earlier state of the game, and the next move then destroys the later one.**

In one tab:

1. Open `/?seed=42`, and draw with the broad nib along row 125, from column 200 to 249. The roll shows 29.55 m, and there are two pages.
2. Go to `/`, as by a bookmark. The same game goes on.
3. Go down column 226 from row 120 to 149 with the fine nib, and dial ext. 29698, at (225, 133). The roll shows 27.72 m, and there are four pages.
4. Press Back.
5. Draw along row 20 from column 20 to 30, wait for the reply, and reload.

The right answer at step 4 is 27.72 m and four pages, and step 5 should add a fifth. README.md says that a tab keeps its game until it's closed or you make a move on another floor, and SPEC.md gives the player one roll.

At step 4 the page showed 29.55 m and two pages, with no warning: the paper was back, and the reply and the menu were gone. After step 5 it showed 29.22 m and three pages, so they were lost for good. A win goes the same way. Dial ext. 29697, at (224, 133), for step 3, press Back, cross off any machine and reload: the game is on again, and the keepsake is gone.

This needs a browser that keeps the earlier page alive for Back, as Chromium does by default.

### For the owner to decide

All are on floor 42. "The long stroke" is the broad nib to and fro along row 60, between columns 2 and 279, for 31 lengths. It leaves 3.94 m.

- **Should a double tap be able to dial?** At 390 by 664, zoom in, and tap twice, 0.12 s apart, on the machine at pixel (188, 300). The first tap brings up the card there, and the second presses "Dare to dial". Unless you hang up in time, that costs a menu, and on a last call it lost the game. README.md speaks only of a single tap.
- **Should Cupid dial a crossed-off machine?** This is README.md's open question. After the long stroke, cross off the four that fit: ext. 01492, 29697, 31121 and 39208. Cupid pays 1.5 m for a menu from ext. 01492, and then wins. With only the admirer, ext. 29697, crossed off, it dials the other three and loses.
- **Should Cupid use the first page?** It compares only the later replies. After 17 wrong numbers and no drawing, it dialed ext. 00001, 00002 and 00003, which the first page's desks rule out, and lost.
- **Should hanging up stop Cupid?** After the long stroke, press Escape while Cupid's call rings. It dials the same number a few seconds later, and the menu is charged.
- **Should one cross replace another floor's game?** With a game under way, open `/?seed=7` in that tab, cross off a machine and rub it out. Floor 42's game is gone, with no warning. README.md does say that a cross counts as a move.
- **Should a random floor last through a reload before the first move?** Open `/`, trace the first page and reload: it's another floor, with another admirer.
- **Should the card hide so much of a tracing?** At 320 by 568 with the last call's warning, it covers the three lower rows of a tracing in the middle of the view.

## 2027-01-08, a second look

The code is as it was for the review above, so I left its findings alone. I played the built page in Chromium 156, with a software GPU and emulated screens, and tried what it hadn't:

- About 40 screen sizes, turning a phone during a stroke, and forced colors.
- About 8,000 random steps on several floors, with the timers hurried, in which Cupid, calls, held keys and up to three fingers overlapped. There was no error or lost page, and each of 104 reloads kept the roll, the counts and the pages.
- A drag that's held while the keepsake opens, two mouse buttons at once, drawing with text selected, and a crash of the GPU's process with a tracing out.
- One drawing that takes the whole roll, in 29,700 dabs, and a keepsake printed to a PDF of three sheets.
- The sound's samples, when muting and unmuting during a call or the wedding tune, and when Cupid takes over a call.
- Cupid's rules from a full roll on floors 1 to 1,499. It won them all, with at most one menu.

I didn't try a real phone, a real GPU or another browser.

### Two bugs

Both are on small screens, and neither loses paper or pages. README.md says that the floor and the controls "fit screens from 320 pixels across, upright or on their side".

**1. On a short upright screen, tapping zooms in and then never picks a machine.**

Open `/?seed=42` on a touch screen of 320 by 480, and let the camera pull back. Tap the floor at pixel (160, 113), wait for the zoom, and tap there again.

The second tap should bring up a machine's card. README.md says "Tap to zoom in, and again to pick a machine", and the card is where you dial.

No card came, after six taps, and nothing said why. One did after pressing "Zoom in" and tapping again, but it then hid the picked machine, and nearly all of the frame lay under the controls. Tapping fails at 320 by 483 and works at 320 by 484. It also fails at 320 by 454, 360 by 480 and 412 by 420. These are the page's sizes, so a browser's bars or a split screen can bring a taller phone to them. At 320 by 256, which is a window of 1280 by 1024 at 400% zoom, Enter never picks either.

**2. On a small screen, some controls cover others.**

Open `/?seed=42` on a touch screen of 480 by 320, and tap where "Zoom in" is, at pixel (211, 296).

The button should be in sight, and should zoom in.

It was hidden under "Move", which also covered part of "Zoom out". The tap chose the hand in place of the nib, and the view didn't zoom. At 533 by 320 the two overlap a little, and at 568 by 320 they don't. At 320 by 454, a machine's card overlaps "Doodle for me", "Watch Cupid" and Sound.

### For the owner to decide

- **Should "Doodle for me" be able to spend the paper for a spare call?** On floor 42 with 1.70 m left and 17,790 machines blushing, one press left 0.03 m, with no warning. It also hung up the call that was ringing, which README.md doesn't mention.
- **Should Sound stay off through a reload?** Turn it off and reload: the game is kept, but Sound is on again.
- **Should three quick clicks on "Keepsake" go upstairs?** At 1280 by 800, before the keepsake has unrolled, click the right end of that button three times, 0.2 s apart. The first opens the keepsake, the second closes it, and the third lands on "Next floor", which has appeared there. There's no time to read the reminder to print it.
- **Should the game support forced colors,** as in Windows' contrast themes? With a light one, the keys' crosshair can't be seen, the roll's gauge looks empty at 29.55 m, and the chosen nib is pale green on white. The replies and the floor are fine.
- **Should the roll's gauge show at 320 pixels across?** On an upright screen it's 2 pixels wide. The figure beside it can be read.
