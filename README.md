# Summoning Circle Exam

A student demon has to be summoned correctly to pass its practical exam. You see a diagram of rings, bars and hooks for a few seconds, and redraw it from memory in chalk. What counts is what touches, crosses or sits inside what. The demon arrives with a deformity for each mistake, and politely marks up your drawing.

It's a web page written in Stet. Stet's pages are experimental, and this one has only been tried in Chromium.

    stet run --watch    # serves it at http://127.0.0.1:8080
    stet test           # needs Chromium
    stet prove
    stet release        # writes the site to site/dist

## Playing

1. Press **Show the diagram**, and study it until the time runs out.
2. Draw each shape in one stroke, with a mouse, a finger or a pen. Each is colored and named as it's recognized, and a dot marks a touch. **Redo** replaces a stroke with your next one. Ctrl+Z undoes, and Escape gives up a stroke or a redo. A pen or a mouse takes the chalk from a finger, which may be a resting palm.
3. Press **Summon**. Point at a note to pick out its shapes and its deformity, or press **Original** to compare.
4. If there's a mistake, **Amend** takes you back to drawing, with exactly the strokes that you handed in and no new look at the diagram. Undo goes back that far and no further. Summon then marks it as if you'd drawn it in one go, with no penalty, as often as you like.

There are six papers, of three to eight shapes. The browser keeps your best grade for each, and a yearbook of your last 18 demons. **Challenge a friend** copies a link to the same diagram.

- That's practice, where a second try or an amended drawing counts like a first, even after you've studied the original. Each gets its own portrait, and can raise the paper's best grade.
- A practice drawing isn't kept across a reload. The browser asks before it's lost, though a phone may not.
- The page fits any window whose sides are both 320 pixels or more. When a look begins, the whole diagram and the count of seconds are in view. So is the whole slate for drawing, even after the phone is turned, and so is the whole demon when it arrives. The buttons and the report may have to be scrolled to.
- Everything within the slate's frame takes chalk. A toast or a notice is hidden during a look, and lets chalk through, except at the button that dismisses it.
- Everything can be done by keyboard except drawing, which needs a pointer.
- From the ninth deformity on the flanks, or the tenth on the head, they grow behind the others, and a number may lie on a neighbor.

## The finals

**Sit the finals** takes a random candidate through all six papers in order, with the same diagrams, study times and marking as in practice. You get one look at each diagram, and one hand-in. Each paper enters the yearbook once.

- **Leaving.** The browser keeps one open sitting. Choosing a practice paper pauses it. Resuming or reloading brings back the same paper, with its strokes or its marked result, but not Undo's history. A look is spent once it begins, so whoever leaves while studying returns to a blank slate. Hiding the tab only stops the clock, as in practice.
- **Amending.** A sitting has no Amend, since that would be a second hand-in. A paper that's reopened from a transcript has one, which takes its strokes to practice, and leaves the transcript and the degree as they are.
- **Abandoning** asks first, gives no degree, and leaves the yearbook and the latest transcript alone.
- **Tabs.** Every tab that's in the finals follows the one sitting, and the first Summon of a paper counts. A stroke in one tab ends a look that's still going on in another.
- **Secrets.** Practice never shows a diagram that the open sitting hasn't marked, even if another candidate happens to have the same one. It calls another candidate and says why, and does so at once in a tab that was already on that diagram, whose drawing is lost. An earlier transcript won't reopen such a paper either.
- **The same diagram** means the same shapes in the same places, to within a thousandth of the slate, which is less than a pixel. One that's turned, mirrored or merely has the same links is another diagram. No candidate's diagram may ever change, since links have been shared.
- **Saving.** A look or a hand-in that the browser can't save is refused, since a reload would give it back. The sixth Summon counts only if its transcript and any new best degree are saved too, and otherwise it's refused, and isn't used up. A finished sitting that was saved without its transcript shows it all the same, and no other begins until there's room to keep that. A saved sitting that can't be read is dropped.

The sixth Summon ends the sitting. Its marks are added up, and it gets the best class that fits, without rounding.

| Class | Share of the marks | Resits allowed |
|-|-|-|
| First | 90% | none |
| Second | 75% | one |
| Third | 60% | two |

Anything less is No degree. At graduation the demon makes a speech, in a mortarboard if it has a degree. Each row of the transcript reopens its paper, and the latest transcript is kept for later visits.

- **The best degree** shows by the finals button. The higher class wins, then the higher share of marks, and a tie keeps the earlier. No degree is never kept as the best.
- **A challenge link,** `?finals=N`, begins an unofficial sitting for candidate N, which never changes the best degree. If N's sitting is open, it's resumed as it is. If another is, the page asks before abandoning that, and declining leaves it paused. That's so whatever else is in the address. An N that's no candidate opens practice. The page then changes its address, so a reload never starts a sitting.

## How it's marked

- There's a mark for each shape, and one for each *link*, which is any two shapes that aren't simply apart. Touching a ring from inside differs from touching it from outside, and from floating in it. How often or where two shapes meet doesn't matter, so a turned or mirrored copy is as good as a straight one.
- A wrong relation, a shape of the wrong kind and an extra stroke each lose a mark. A missing shape is one mistake, which loses its links too. A link between two missing shapes is lost once, and marks stop at zero.
- Three quarters of the marks is a pass, and no mistakes is a distinction.
- A small gap or overshoot counts as a touch. The allowance is about a tenth of the two shapes' size. An overshoot is measured straight out from the other shape. Bars and hooks that meet once in a narrow X cross too, if all four arms are over twice the allowance.
- Shapes are matched in the way that loses the fewest marks, and a smudge matches nothing. For a drawing that can't pass however it's matched, the search may stop early with a slightly worse matching, which never changes the grade. On the last paper, that cost one or two marks in 5 of 300 random drawings of eight shapes, and 18 of 300 of twelve. Those marks count toward a degree as they stand.
- The slate takes twelve strokes. One that spans less than 1.2% of it is taken for a slip, and isn't drawn. So a copy that's about a tenth of the slate across can lose its smallest ring, which the player sees at once.

## The rules that it keeps

The rules are in site/src/rules, which has no vars or views. site/src/paint draws on canvases, site/src/views has the markup, exam.stet and chalking.stet hold the state, registry.stet saves the finals, and finals.stet leads in and out of them.

Three gaps apply to every rule below.

- Recognizing a stroke's kind, and how two shapes are related, is only tested. The proofs about marking take those as given.
- The proofs are about the rules. That the page gives them the right strokes, and shows and saves their answers, is only tested.
- The proofs don't rule out a crash.

| Rule | Proved | Only tested |
|-|-|-|
| Stroke order, overall size and position never affect the grade. | Shuffling any drawing's strokes, moving it, and resizing it by any ratio gives the same marks and mistakes (fairness.stet). That's if no stroke becomes small enough to be taken for a slip, and every point lands exactly on the slate's grid, which is a million steps across. | That everything within the frame takes chalk under the pointer. That a mouse's drawing does land there when it's moved by whole pixels, doubled or tripled. The limit on rounding for other copies, below. That true copies get full marks even if they're shaky, turned or mirrored. |
| Each drawn shape matches at most one original shape. | No matching can use a drawn shape twice (matching.stet). Every original shape is either matched with a drawn one that isn't a smudge, or listed as missing (marking.stet). | That a tie goes to the missing shape with more links, and then to the nearer shape. That a copy which lacks one shape has just that mistake. |
| Stopping the search early never costs a pass. | A drawing that could pass gets the matching that loses the fewest marks, on every paper (marking.stet). | That a Resit gets its best matching too, on the four-shape paper alone. On the last paper, it sometimes doesn't. |
| Every deformity corresponds to one listed mistake. | Given the matching, every listed mistake is a real difference, and every difference is listed, just once (marking.stet). There's one note for each mistake, with its cost and one deformity (verdict.stet). A demon paints each deformity that it's given once (paint/creature.stet). | Which of the seven deformities a mistake causes, and how each looks. That no number covers another, on the slate or at any site on the demon. |
| The marks are as described above. | A diagram is worth a mark for each shape and link, and each mistake costs what's said above. A distinction means no mistakes, and a pass means losing at most a quarter of the marks (marking.stet, scheme.stet). | |
| The player can see how a stroke was recognized, and redo it. | Each stroke has one reading. The kind that it gives comes from that stroke alone, and is the kind that's marked (wording.stet, shape.stet). A redo replaces the chosen stroke and no other, even on a full slate (chalkwork.stet). | A reading's letter and links, and the colors and labels on the slate. That a row's buttons act on that row's stroke, and Undo. |
| Amend starts from exactly the strokes that were handed in, and the result is marked as if it were drawn in one go. | A slate that's started from some strokes has just those, in the same order (chalkwork.stet). Marks, mistakes and deformities follow from the diagram and the strokes alone (drawing.stet, verdict.stet). | That the page starts from the strokes that were handed in, that Undo stops there, and that the report reads the same. That Amend is offered just for a mistake, never in a sitting, and changes no transcript. |
| In a sitting, there's one look at each diagram before it's marked, and one hand-in. | A sitting grants a look or a hand-in just when that paper is due one, and nothing gives a look back or changes what was handed in (sitting.stet). | That this holds through reloads, pauses, links, two tabs and full storage, and that no sitting begins over an open one. |
| Practice never shows a diagram that the open sitting hasn't marked. | Such a diagram counts as secret, and so does another candidate's whose strokes go through the same points, in any order and from either end. A paper that has been marked never does (sitting.stet). | That one which is less than a pixel out counts too, and that a different picture doesn't. That practice and old transcripts put a secret diagram away. |
| A degree follows from just the six results on the transcript. | Its marks are the sums of the six rows, and its class is the one in the table above (degree.stet, transcript.stet). | What the transcript says that the next class up required. |
| A sitting that has graduated has its transcript on later visits. | A sitting has a transcript just when its sixth paper has been handed in (sitting.stet). | That the sitting, its transcript and the best degree are saved together or not at all, however little room there is. |
| The best degree never gets worse. | A new degree replaces the best just when it's official and better: a higher class, or the same class and a higher share of the marks (degree.stet). | That the sixth Summon updates the best degree, and that a link's sitting is unofficial. |
| A drawing is marked the same in the finals as in practice, and whenever it's reopened. | A sitting keeps just the strokes that it's handed, and saving and loading don't change them (sitting.stet). Each row of a transcript has the marks and deformities of that paper's strokes against that paper's diagram (transcript.stet). | That the report reads the same each time. |

These are proved too:

- The slate never holds more than twelve strokes.
- A portrait has the grade and deformities that its drawing earned. Adding it to the yearbook never lowers a best grade, and can raise only its own paper's, to its own grade. The yearbook keeps the latest 18. That each Summon adds just one is only tested.
- The page abandons a sitting only after the player has said yes to a question. That it was the question about that sitting is only tested.

The six `tested claim`s in exam.stet and finals.stet aren't proved, but are checked throughout the page tests. Redo and Rub out check at run time that their stroke exists.

That the slate and the demon fit the window is only tested, at 72 sizes from 320 by 320 up. It's only tested that no line of a diagram hides another, and that a missing shape is dotted in as its own kind. Where that's dotted is a best guess, so tracing it may not mend the drawing. How the page sounds isn't tested. Nor is ending a look when the browser puts the page in its Back cache, which was only tried by hand.

The finals' rules are kept in one browser's storage, so they don't hold against someone who edits or clears it, or opens the link in another browser. That storage has no lock, so two tabs that act within a few milliseconds could both count, and a browser that crashes may forget its last minute.

### The limit on rounding

A finger or a pen reports fractions of a pixel, and a copy may be resized by any ratio. Those points are rounded to the grid, which moves them by less than a thousandth of a pixel. That can still tip a close call, such as a gap at the very edge of its allowance. It changed the grade of 2 in 30,000 loose copies that were shrunk to 30%. fairness.tests checks that it changes nothing in 240 loose copies at three sizes, and nor does drawing their strokes from the other end. The readings show how each close call came out before the drawing is handed in.

## Stet's parts

It uses the look, icons, dialog, toasts, shortcuts, extra/undo, and extra/data_table for the transcript. The papers are plain buttons and not widgets/tabs, since pressing one starts a new exam, which an arrow key shouldn't do.
