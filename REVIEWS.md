# Reviews

## 2027-01-08, at 2be44e0

Two bugs were found, and neither is in Amend or in the marking.

### Bugs

**1. Practice shows a diagram that the open sitting hasn't marked.**

- Input: in a fresh browser, open `?finals=1`. Then open `?paper=imp&candidate=65841`, and press Show the diagram.
- Right answer: another candidate is called, with a toast that says why. README.md says that practice never shows such a diagram, "even if another candidate happens to have the same one".
- What it did: it showed the diagram, with no toast. After Resume the finals, the sitting still had its one look, and that slate was the same picture, pixel for pixel. So the paper can be studied at will before it's sat.
- It does the same for 21 and 2136 on Imp, and for 344 and 5693 on Gremlin. Of the 100,000 candidates, about 27,000 have such a double on Imp, and about 2,200 on Gremlin. Meeting it by chance is rare.

**2. In a narrow, short window, the top of the diagram is off the screen during the timed look.**

- Input: on a screen of 568 by 320, which is a small phone on its side, open `?finals=1` and press Show the diagram. Practice does the same, and so does a desktop window of 600 by 400.
- Right answer: the whole diagram is in view, as it is at 844 by 390 and at 320 by 568. The look lasts five seconds, and the finals give only one.
- What it did: the slate was 528 pixels high, and its top 220 were above the screen, with the top of the ring and the count of seconds. The clock ran. The diagram is higher than the screen, so scrolling can't show it all at once.

### For the owner to decide

- **A marked drawing is lost with no question,** although Amend could now carry on with it. Summon a Resit in practice, and then reload or choose another paper. Only a drawing in progress is asked about.
- **Nearly full storage loses the transcript.** With 2,000 characters free, the sixth Summon counted and graduation was shown, with "Your changes couldn't be saved on this device". On the next visit there was no Latest transcript.
- **Size can change the grade,** which SPEC.md rules out and README.md allows. A true copy of Archdemon, candidate 1, is a distinction at 12% of its size. At 8% a stroke is taken for a slip, and it's a pass, with 13 of 16.
- **Stopping the search early costs marks that count toward a degree.** It happened in 1 of 600 botched copies of Archdemon, which got 6 of 17 where 7 were due, and in none of 600 of Duke.
- **Following a dotted shape may not mend the drawing,** which matters more now that there's Amend. With one shape left out, it failed for 5 of 600 mirrored copies, and for 14 of 600 that were squashed to 80% of their height.
- **A challenge link in another tab wipes a practice drawing.** Draw at `?paper=imp&candidate=1`, and open `?finals=1` in a second tab. The first tab says why, but doesn't ask.

### What was tried

On the released page, in Chromium, with a mouse and with simulated touch:

- Amend on a Resit, a full slate, a phone and a reopened paper, with Redo, Wipe, Undo and leaving.
- A whole sitting and its transcript. Double clicks and a held Enter on the one look, Back into the browser's cache, a frozen tab, and nine odd links.
- Two tabs that Summon at the same moment, nine times. Only one ever counted.
- Three loose copies of Archdemon, each shuffled, moved and doubled, which kept their marks and deformities. Strokes that run off the slate, a demon with twenty deformities, and eight sizes of window.

In tests that weren't committed, 1,500 diagrams of each paper were copied turned, shaky, small and in a phone's pixels. Every copy got full marks.

A real phone, a pen, sound and other browsers weren't tried.
