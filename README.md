# Where the Odd Peas Land

Inky peas rattle through 28 rows of pegs, 2,000 to a funnel. Their strokes gather into veils of rain, and their heaps stain the paper with a range of misty hills. About one pea in 1,096 bounces the same way at least 23 times. That one sprouts, climbs back up its own zigzag, and flowers. When a range is finished it's stamped with a seal, and mist clears it away for the next of five palettes.

    stet run     # serves it at http://127.0.0.1:8080, for a browser that has WebGPU
    stet prove
    stet test

## What you can do

- **Touch the paper** to place a funnel, or drag from there to pull out the foot of its hill. The dots in the tray choose its ink. A sheet holds 24 hills.
- **Touch any flower** to replay its fall and learn its odds. Touch the paper or press Escape to go back.
- **The tray's buttons** pour a hill (P), replay the falls from the luckiest down (R), stop or start the painting by itself (A), hurry it (H), take a fresh sheet (N), turn on sound (M) and save the picture (S). A finished picture stays for 25 seconds, or for good if it isn't painting by itself.

An address such as `/?seed=7` paints the same picture each time, in a window of the same shape. Nothing is rigged, so about one hill in six has no flower at all.

## The rules

The proofs are in site/src/rules, which works in whole numbers. The rest of the program can't write a pour's routes, heap or sprouts.

| Rule | Proved | Only tested |
|-|-|-|
| Every bounce is an even chance. | At each peg, just as many routes go left as right, whatever they do at the other pegs. | That a toss picks evenly among the routes. It's one draw from Stet's generator. |
| No pea is steered. | A pour tosses once for each pea, keeps every toss, and never changes one. A pea moves half a slot at each peg in the way that it bounced, and lands where that takes it. | That the falling pea and its one stroke are drawn along that route. |
| A hill's outline is where its peas landed. | Each slot of the heap counts exactly the landed peas whose routes end there. None is lost or counted twice. | That the painted ridge passes through the top of each slot. |
| A vine follows its own pea's route. | A pour's sprouts are exactly the routes of its landed peas that beat odds of 1 in 1,000. | Working out a landing's odds, and that each sprout gets a vine which climbs through every bounce with a leaf at each. |
| The unlikelier the landing, the more extravagant the blossom. | Longer odds always earn a larger blossom, with more rings of petals, stamens, plumes and florets. | That a blossom is painted with those. |

Nothing about the drawing is proved. The tests in site/src/app.tests open the page on a GPU, read its words, and look in the picture for the funnel, pegs, peas, veils, hills, vines, flowers, replay, seal, mist, sun, geese and falling petals. No test looks for the other seasons' leaves, fireflies or snow. It has only been run on Chromium's software GPU, so its frame rate on a real one is unmeasured. The choice of notes is tested, but nobody has listened to them.

The brush takes two liberties. A common pea is drawn up to half a slot to one side of its route, never outside the slot where it lands, so that the strokes don't all lie on one line. An odd pea is drawn exactly on its route. And since all of a hill's vines meet at its top peg, each blossom has a leafless stalk from there to a free place.

## The code

It's all in site/src. Read rules/ first, and then hill.stet, sheet.stet and world.stet, which hold all that happens and need no GPU. paint/picture.stet draws a world, and studio.stet runs the two for the page in app.stet.

The page uses Stet's look, icons, tooltips, shortcuts and toasts. It leaves out extra/zoomable, since a drag here sizes a hill, and a replay's close-up has to be painted afresh to stay sharp.
