# Summoning Circle Exam

This is a memory game in a web page. A student demon has to be summoned correctly to pass its practical exam. You see a diagram of rings, bars and hooks for a few seconds, and redraw it from memory in chalk. What counts is what touches, crosses or sits inside what. The demon arrives with a deformity for each mistake, and politely marks up your drawing.

You can practice on six papers, of three to eight shapes, or sit all six as the finals and earn a degree.

## Play one paper

Start the page from this folder.

    stet run --watch

1. Open <http://127.0.0.1:8080/?paper=imp&candidate=1>. This is the first paper, Imp, and the candidate is Agatha Gloomwick.
2. Press **Show the diagram**, and study it for the five seconds that it stays.
3. Draw these three shapes on the slate, with one stroke for each.
   - Draw a large ring, and leave some room below it.
   - Draw a straight bar across its middle, which ends on the ring at both sides.
   - Draw a hook like a J. Start inside the ring, well below the bar, go down through the ring, and curl up outside it.
4. Press **Summon**. The grade is Distinction, with 5 of 5 marks, and Agatha arrives with no deformities.

Now press **Try again**, and this time run the bar well out past the ring at both ends. The grade is Pass, with 4 of 5 marks, and Agatha arrives with a misplaced tail.

That's all you need to play. The rest of this file gives [the finer rules](#the-finer-rules), [what is proved and what is only tested](#what-is-proved-and-what-is-only-tested), [the limits](#limits) and [a map of the code](#the-code).

## The finer rules

### Drawing

- You can draw with a mouse, a finger or a pen. A pen or a mouse takes the chalk from a finger, which may be a resting palm. Everything but drawing can be done by keyboard.
- Each stroke is colored and named as it's recognized, and a dot marks a touch.
- **Redo** replaces a stroke with your next one. Ctrl+Z undoes, and Escape gives up a stroke or a redo.
- The slate takes twelve strokes. One that spans less than 1.2% of it is taken for a slip, and isn't drawn.
- The clock of a look stops while the tab is hidden.

### Marking

- Stroke order, overall size and position never affect the grade.
- There's a mark for each shape, and one for each *link*, which is any two shapes that aren't simply apart. Touching a ring from inside differs from touching it from outside, and from floating in it. How often or where two shapes meet doesn't matter, so a turned or mirrored copy is as good as a straight one.
- A wrong relation, a shape of the wrong kind and an extra stroke each lose a mark. A missing shape is one mistake, which loses its links too. A link between two missing shapes is lost once, and marks stop at zero.
- Three quarters of the marks is a pass, and no mistakes is a distinction. Anything less than a pass is a Resit.
- A small gap or overshoot counts as a touch. The allowance is about a tenth of the two shapes' size. An overshoot is measured straight out from the other shape. Bars and hooks that meet once in a narrow X cross too, if all four arms are over twice the allowance.
- Each drawn shape matches at most one original shape, and a smudge matches nothing. Shapes are matched in the way that loses the fewest marks. A tie goes to the missing shape with more links, and then to the nearer shape.
- Every deformity corresponds to one listed mistake. Point at a note to pick out its shapes and its deformity, or press **Original** to compare.

### Practice

- If there's a mistake, **Amend** takes you back to drawing, with exactly the strokes that you handed in and no new look at the diagram. Undo goes back that far and no further. Summon then marks the drawing as if you'd made it in one go, as often as you like.
- The browser keeps your best grade for each paper, and a yearbook of your last 18 demons. Every Summon adds one portrait, in the finals too.
- A second try or an amended drawing has no penalty, and can raise the paper's best grade, even after you've studied the original.
- A practice drawing isn't kept across a reload. The browser asks before one in progress is lost, though a phone may not.
- **Challenge a friend** copies a link to the same diagram. No candidate's diagram may ever change, since links have been shared.

### The finals

**Sit the finals** begins a *sitting*, which takes a random candidate through all six papers in order. The diagrams, study times and marking are the same as in practice, but you get one look at each diagram, and one hand-in.

- **Leaving.** The browser keeps one open sitting. Choosing a practice paper pauses it. Resuming or reloading brings back the same paper, with its strokes or its marked result, but not Undo's history. A look is spent once it begins, so whoever leaves while studying returns to a blank slate.
- **Amending.** A sitting has no Amend, since that would be a second hand-in. A paper that's reopened from a transcript has one, which takes its strokes to practice, and leaves the transcript and the degree as they are.
- **Abandoning.** The page asks first. An abandoned sitting gives no degree, and leaves the yearbook and the latest transcript alone.
- **Tabs.** Every tab that's in the finals follows the one sitting, and the first Summon of a paper counts. A stroke in one tab ends a look that's still going on in another.
- **Secrets.** Practice never shows a diagram that the open sitting hasn't marked, even if another candidate happens to have the same one. It calls another candidate and says why, and does so at once in a tab that was already on that diagram, whose drawing is lost. An earlier transcript won't reopen such a paper either.
- **The same diagram.** Two diagrams are the same if they have the same shapes in the same places, to within a thousandth of the slate, which is less than a pixel. One that's turned, mirrored or merely has the same links is another diagram.
- **Saving.** A look or a hand-in that the browser can't save is refused, and isn't used up, since a reload would give it back. The sixth Summon counts only if its transcript and any new best degree are saved too. A finished sitting that was saved without its transcript shows it all the same, and no other begins until there's room to keep that. A saved sitting that can't be read is dropped.
- **Challenges.** The link `?finals=N` begins an unofficial sitting for candidate N, which never changes the best degree. If N's sitting is open, it's resumed as it is. If another is, the page asks before abandoning that, and declining leaves it paused. That's so whatever else is in the address. An N that's no candidate opens practice. The page then changes its address, so a reload never starts a sitting.

### Degrees

The sixth Summon ends the sitting. Its marks are added up, and it gets the best class that fits, without rounding. Anything less than a Third is No degree.

| Class | Share of the marks | Resits allowed |
|-|-|-|
| First | 90% | none |
| Second | 75% | one |
| Third | 60% | two |

- At graduation the demon makes a speech, in a mortarboard if it has a degree.
- Each row of the transcript reopens its paper, marked just as it was. The latest transcript is kept for later visits.
- The best degree shows by the finals button. The higher class wins, then the higher share of marks, and a tie keeps the earlier. No degree is never kept as the best.

### Windows

- The page fits any window whose sides are both 320 pixels or more. When a look begins, the whole diagram and the count of seconds are in view. So is the whole slate for drawing, even after the phone is turned, and so is the whole demon when it arrives. The buttons and the report may have to be scrolled to.
- Everything within the slate's frame takes chalk. A toast or a notice is hidden during a look, and lets chalk through, except at the button that dismisses it.

## What is proved, and what is only tested

A proof holds for every input, and a test only for the inputs that it tries. The proofs here have three gaps.

- Recognizing a stroke's kind, and how two shapes are related, is only tested. The proofs about marking take those as given.
- Nearly all of the proofs are about the rules. It's only tested that the page gives them the right strokes, and shows and saves their answers.
- The proofs don't rule out a crash. Redo and Rub out check at run time that their stroke exists.

### Proved

- **Fairness.** Shuffling any drawing's strokes, moving it, and resizing it by any ratio gives the same marks and mistakes. That's if no stroke becomes small enough to be taken for a slip, and every point lands exactly on the slate's grid, which is a million steps across (fairness.stet).
- **Matching.** No matching can use a drawn shape twice. Every original shape is either matched with a drawn one that isn't a smudge, or listed as missing. A drawing that could pass gets the matching that loses the fewest marks, on every paper (matching.stet, marking.stet).
- **Marks.** A diagram's worth, each mistake's cost and the grade are as the rules above say (marking.stet, scheme.stet). Marks, mistakes and deformities follow from the diagram and the strokes alone (drawing.stet, verdict.stet).
- **Mistakes.** Given the matching, every listed mistake is a real difference, and every difference is listed, just once (marking.stet). There's one note for each mistake, with its cost and one deformity (verdict.stet). The notes are told in order, and none is left out once the grade is given (telling.stet). A demon paints each deformity that it's given once (creature.stet).
- **The slate.** Each stroke has one reading. The kind that it gives comes from that stroke alone, and is the kind that's marked (wording.stet, shape.stet). A redo replaces the chosen stroke and no other, even on a full slate, and the slate is never overfilled. A slate that's started from some strokes has just those, in the same order (chalkwork.stet).
- **The yearbook.** A portrait has the grade and deformities that its drawing earned. Adding it never lowers a best grade, and can raise only its own paper's, to its own grade. Only the oldest portrait is ever dropped, and only from a full yearbook (yearbook.stet).
- **A sitting.** It grants a look or a hand-in just when that paper is due one, and nothing gives a look back or changes what was handed in. It keeps just the strokes that it's handed, and saving and loading don't change them. It has a transcript just when its sixth paper has been handed in (sitting.stet). The page abandons it only after the player has said yes to a question (app.stet).
- **Secrets.** A diagram that the sitting hasn't marked counts as secret, and so does another candidate's whose strokes go through the same points, in any order and from either end. A paper that has been marked never does (sitting.stet). The page checks for a secret before it begins a look, marks a drawing, shows the original or amends (app.stet).
- **Degrees.** Each row of a transcript has the marks and deformities of that paper's strokes against that paper's diagram. A degree's marks are the sums of the six rows, and its class is the one in the table. It replaces the best just when it's official and better, so the best never gets worse (transcript.stet, degree.stet).

### Only tested

- **Fairness.** Tests show that chalk lands under the pointer anywhere in the frame, and that a mouse's drawing lands exactly on the grid when it's moved by whole pixels, doubled or tripled. True copies get full marks even if they're shaky, turned or mirrored. Shrinking 240 loose copies to three sizes changes nothing, and nor does drawing their strokes from the other end.
- **Matching.** Tests cover how ties are broken, and show that a copy which lacks one shape has just that mistake. They show that a Resit gets its best matching too, but only on the four-shape paper.
- **Mistakes.** Tests cover which of the seven deformities a mistake causes, and how each looks. They show that no number covers another, on the slate or at any site on the demon, and that a missing shape is dotted in as its own kind.
- **The slate.** Tests cover a reading's letter and links, the colors and labels, and Undo. They show that a row's buttons act on that row's stroke, and that no line of a diagram hides another.
- **Amending.** Tests cover when Amend is offered, which strokes it starts from, and where Undo stops. They show that it changes no transcript.
- **Reports.** Tests show that a report reads the same in practice, after amending, in the finals and when it's reopened, and that each Summon adds just one portrait.
- **A sitting.** Tests show that the one look and the one hand-in hold through reloads, pauses, links, two tabs and full storage, and that no sitting begins over an open one. They also show that the question before abandoning was about that sitting.
- **Secrets.** Tests show that a diagram which is less than a pixel out counts as secret too, and that a different picture doesn't. They show that practice and old transcripts do put a secret diagram away.
- **Degrees.** Tests show that the sixth Summon saves the sitting, its transcript and the best degree together or not at all, however little room there is. They cover what the transcript says that the next class up required, and show that a link's sitting is unofficial.
- **Windows.** Tests show that the slate and the demon fit at 72 sizes, from 320 by 320 up.

The four `tested claim`s in exam.stet, finals.stet and invigilator.stet aren't proved, but are checked throughout the page tests.

How the page sounds isn't tested at all. Nor is ending a look when the browser puts the page in its Back cache, which was only tried by hand.

## Limits

Marking has these limits.

- For a drawing that can't pass however it's matched, the search may stop early with a slightly worse matching, which never changes the grade. On the last paper, that cost one or two marks in 5 of 300 random drawings of eight shapes, and 18 of 300 of twelve. Those marks count toward a degree as they stand.
- A finger or a pen reports fractions of a pixel, and a copy may be resized by any ratio. Those points are rounded to the grid, which moves them by less than a thousandth of a pixel. That can still tip a close call, such as a gap at the very edge of its allowance, and it changed the grade of 2 in 30,000 loose copies that were shrunk to 30%. The readings show how each close call came out before the drawing is handed in.
- A copy that's about a tenth of the slate across can lose its smallest ring as a slip, which the player sees at once.
- Where a missing shape is dotted in is a best guess, so tracing it may not mend the drawing.
- Diagrams that are a few pixels apart, such as Imp 21 and 69911, count as different.

Saving has these limits.

- A marked practice drawing is dropped without a question.
- Graduating stores the sitting twice, so one of over about 2.6 million characters has to be cut down or abandoned.
- The finals' rules are kept in one browser's storage, so they don't hold against someone who edits or clears it, or opens the link in another browser. That storage has no lock, so two tabs that act within a few milliseconds could both count, and a browser that crashes may forget its last minute.

The display has these limits.

- Stet's pages are experimental, and this one has only been tried in Chromium.
- On a phone, a toast can cover a button, and the message that refuses a Summon may have to be scrolled to.
- A light high-contrast theme makes the chalk faint.
- The slate can go blank if the browser's graphics restart.
- From the ninth deformity on the flanks, or the tenth on the head, they grow behind the others, and a number may lie on a neighbor.

## The code

The page is written in Stet.

    stet test       # runs the tests, which need Chromium
    stet prove      # proves the claims
    stet release    # writes the site to site/dist

Its code is in site/src.

- rules/ has the rules, and no vars or views. paint/ draws on canvases, and views/ has the markup, with each view's own styles beside it.
- exam.stet and chalking.stet hold what's on the desk.
- registry.stet saves the finals, and finals.stet leads in and out of them.
- links.stet reads and writes every address.
- invigilator.stet keeps diagrams secret, and says what a new button has to do.
- player.tests has the helpers that the page tests share.

Of Stet's own parts, it uses the look, icons, dialog, toasts, tooltips, shortcuts, extra/undo, and extra/data_table for the transcript. The papers are plain buttons and not widgets/tabs, since pressing one starts a new exam, which an arrow key shouldn't do.
