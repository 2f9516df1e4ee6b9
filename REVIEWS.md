# Reviews

Bugs 1 to 3 below have since been fixed, and so have the lost transcript and the horn that was out of view.

## 2027-01-08, at 2be44e0

Two bugs were found, and neither is in Amend or in the marking.

### Bugs

**1. Practice shows a diagram that the open sitting hasn't marked.**

- Input: in a fresh browser, open `?finals=1`. Then open `?paper=imp&candidate=65841`, and press Show the diagram.
- Right answer: another candidate is called, with a toast that says why. README.md says that practice never shows such a diagram, "even if another candidate happens to have the same one".
- What it did: it showed the diagram, with no toast. After Resume the finals, the sitting still had its one look, and that slate was the same picture, pixel for pixel. So the paper can be studied at will before it's sat.
- It does the same for 21 and 2136 on Imp, and for 344 and 5693 on Gremlin. Of the 100,000 candidates, about 27,000 have such a double on Imp, and about 2,200 on Gremlin. Meeting it by chance is rare.

**2. In a narrow, short window, the top of the diagram is off the screen during the timed look.**

- Input: on a screen of 568 by 320, which is a small phone on its side, open `?finals=1` and press Show the diagram. Practice does the same, and so does a desktop window of 600 by 400.
- Right answer: the whole diagram is in view, as it is at 844 by 390 and at 320 by 568. The look lasts five seconds, and the finals give only one.
- What it did: the slate was 528 pixels high, and its top 220 were above the screen, with the top of the ring and the count of seconds. The clock ran. The diagram is higher than the screen, so scrolling can't show it all at once.

### For the owner to decide

- **A marked drawing is lost with no question,** although Amend could now carry on with it. Summon a Resit in practice, and then reload or choose another paper. Only a drawing in progress is asked about.
- **Nearly full storage loses the transcript.** With 2,000 characters free, the sixth Summon counted and graduation was shown, with "Your changes couldn't be saved on this device". On the next visit there was no Latest transcript.
- **Size can change the grade,** which SPEC.md rules out and README.md allows. A true copy of Archdemon, candidate 1, is a distinction at 12% of its size. At 8% a stroke is taken for a slip, and it's a pass, with 13 of 16.
- **Stopping the search early costs marks that count toward a degree.** It happened in 1 of 600 botched copies of Archdemon, which got 6 of 17 where 7 were due, and in none of 600 of Duke.
- **Following a dotted shape may not mend the drawing,** which matters more now that there's Amend. With one shape left out, it failed for 5 of 600 mirrored copies, and for 14 of 600 that were squashed to 80% of their height.
- **A challenge link in another tab wipes a practice drawing.** Draw at `?paper=imp&candidate=1`, and open `?finals=1` in a second tab. The first tab says why, but doesn't ask.

### What was tried

On the released page, in Chromium, with a mouse and with simulated touch:

- Amend on a Resit, a full slate, a phone and a reopened paper, with Redo, Wipe, Undo and leaving.
- A whole sitting and its transcript. Double clicks and a held Enter on the one look, Back into the browser's cache, a frozen tab, and nine odd links.
- Two tabs that Summon at the same moment, nine times. Only one ever counted.
- Three loose copies of Archdemon, each shuffled, moved and doubled, which kept their marks and deformities. Strokes that run off the slate, a demon with twenty deformities, and eight sizes of window.

In tests that weren't committed, 1,500 diagrams of each paper were copied turned, shaky, small and in a phone's pixels. Every copy got full marks.

A real phone, a pen, sound and other browsers weren't tried.

## 2027-01-08, a second review, at 47472d1

This one looked where the first didn't, and found one more bug. The code hasn't changed, so the two above are still open.

### Bug

**3. On a phone on its side, the lower part of the slate takes no chalk, and position changes the grade.**

- Input: on a touch screen of 844 by 390, open `?finals=1`, and take the look. Scroll down 180 pixels, so that the slate's middle fills the screen. Draw a true copy well within the wooden frame: a ring of radius 70 about (610, 126), a bar right across it, and a hook from (610, 161) down through the ring to (610, 265), where it curls to the left.
- Right answer: a distinction, 5 of 5, which the same movements get 156 pixels higher on the slate. SPEC.md says that position never affects the grade.
- What it did: the ring and the hook were flattened against an unmarked line across the slate. Summon gave a pass, 4 of 5, with an extra horn for "hook C touches ring A from inside". Drawn another 140 pixels lower, all three strokes were ignored.
- The slate is 625 pixels high within its frame, and only the top 346 take chalk. The rest looks just the same. After scrolling down to Summon, that dead part is nearly all of the slate that shows, so the drawing seems to have been wiped.
- A mouse does the same in a window of 911 by 433, which is a small laptop zoomed to 150%. The dead part is 288 pixels at 932 by 430, 175 at 740 by 360, and 23 at 990 by 600. There's none at 390 by 664, or in the four windows tried that were 1,000 wide or more.

### For the owner to decide

- **On that same screen, the demon arrives with its extra horn out of view.** At 844 by 390, Summon scrolls to a view that cuts off the horn, the red chalk and the grade. Each can be scrolled to.
- **A light high-contrast theme turns the slate white,** and the chalk stays pale. With forced colors on, the bars and the dots that mark touches are very faint.
- **The slate goes blank if the browser's graphics restart.** After Chromium's GPU process was crashed on purpose, two strokes were still listed, but neither was shown five seconds later.
- **On a phone, a toast can cover the next button.** At 390 by 664, the ten-second toast about a secret diagram lay over Show the diagram, and took the tap.

### What was tried

On the built page, in Chromium, with a mouse and with simulated touch:

- Fourteen sizes of window, turning the phone during a look and between strokes, reduced motion and forced colors.
- Ctrl+Z after a reload, behind a dialog and on a Cyrillic keyboard. Escape in a dialog, and a right click during a stroke.
- Storage that's blocked, or cleared during a sitting. A whole sitting with twelve strokes on every paper, eleven of them of 600 points, which saved 2.2 million characters and never paused for more than 0.4 seconds. A long scribble.

In a native program that wasn't committed:

- All 600,000 diagrams. Each was invented in under half a second, has no smudge, and has the same kinds and relations as a turned, smaller copy of it.
- 40,000 pairs of bars that cross exactly at their middles, in whole pixels, and 80,000 pairs with a ring of 0.9 to 2.3 laps. Every one was read rightly.
- 240 sizes of hook. Those with a slight or very tight crook are read as bars, and those that nearly close as rings.

A real phone, a pen, sound and other browsers weren't tried.
