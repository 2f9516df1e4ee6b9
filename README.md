# Summoning Circle Exam

A student demon has to be summoned correctly to pass its practical exam. You see a diagram of rings, bars and hooks for a few seconds, and redraw it from memory in chalk. What counts is what touches, crosses or sits inside what. The demon arrives with a deformity for each mistake, and politely marks up your drawing.

It's a web page written in Stet. Stet's pages are experimental, and this one has only been tried in Chromium.

    stet run --watch    # serves it at http://127.0.0.1:8080
    stet test           # needs Chromium
    stet prove
    stet release        # writes the site to site/dist

## Playing

1. Press **Show the diagram**, and study it until the time runs out.
2. Draw each shape in one stroke, with a mouse, a finger or a pen. Each is colored and named as it's recognized, and a dot marks a touch. **Redo** replaces a stroke with your next one. Ctrl+Z undoes, and Escape gives up a stroke or a redo.
3. Press **Summon**. Point at a note to pick out its shapes and its deformity, or press **Original** to compare.

There are six papers, of three to eight shapes. The browser keeps your best grade for each, and a yearbook of your last 18 demons. **Challenge a friend** copies a link to the same diagram.

## How it's marked

- There's a mark for each shape, and one for each *link*, which is any two shapes that aren't simply apart. Touching a ring from inside differs from touching it from outside, and from floating in it. How often or where two shapes meet doesn't matter, so a turned or mirrored copy is as good as a straight one.
- A wrong relation, a shape of the wrong kind and an extra stroke each lose a mark. A missing shape is one mistake, which loses its links too.
- Three quarters of the marks is a pass, and no mistakes is a distinction. A second try counts like a first.
- A small gap or overshoot counts as a touch. The allowance is about a tenth of the two shapes' size.
- Shapes are matched in the way that loses the fewest marks. For a drawing that can't pass however it's matched, the search may stop early with a slightly worse matching.
- The slate takes twelve strokes. One that spans less than 1.2% of it is taken for a slip, and isn't drawn.

## The rules that it keeps

The rules are in site/src/rules, which has no vars or views. site/src/paint draws on canvases, site/src/views has the markup, and exam.stet and chalking.stet hold the state. The proofs cover calls that return, so they don't rule out a panic.

| Rule | Proved | Only tested |
|-|-|-|
| Stroke order, overall size and position never affect the grade. | Shuffling any drawing's strokes, moving it, and resizing it by any ratio gives the same marks and mistakes (fairness.stet). That's for points that land exactly on the slate's grid of 1000 by 1000. | That copies which are rounded to the grid, shaky, turned or mirrored get full marks, and that the page hands in what was drawn. |
| Each drawn shape matches at most one original shape. | No matching can use a drawn shape twice (matching.stet). | That the search settles every original shape, and finds the best matching. |
| Every deformity corresponds to one listed mistake. | There's one note for each mistake, with one deformity (verdict.stet, demon.stet). Given the matching and the recognized shapes and relations, every listed mistake is a real difference, and every difference is listed (mistake.stet). | That a mistake is listed only once, what it costs, which deformity it causes, and that the report, the red chalk and the demon show those notes. |
| The player can see how a stroke was recognized, and redo it. | | All of it, including recognizing shapes and relations. |

It's also proved that a distinction means no mistakes, that a pass means losing at most a quarter of the marks, and that adding to the yearbook never lowers a best grade. How the page sounds isn't tested. Drawing needs a pointer, so it can't be played by keyboard alone.

## Stet's parts

It uses the look, icons, dialog, toasts, shortcuts and extra/undo. The papers are plain buttons and not widgets/tabs, since pressing one starts a new exam, which an arrow key shouldn't do.
