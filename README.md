# Where the Odd Peas Land

Inky peas rattle through 28 rows of pegs, 2,000 to a funnel. Their strokes gather into veils of rain, and their heaps stain the paper with a range of misty hills. About one pea in 1,096 bounces the same way at least 23 times. That one sprouts, climbs back up its own zigzag, and flowers. When a range is finished it's stamped with a seal, and mist clears it away for the next of five palettes. An album keeps your pictures, and the luckiest of the rest.

    stet run     # serves it at http://127.0.0.1:8080, for a browser that has WebGPU
    stet prove
    stet test

## What you can do

- **Touch the paper** to place a funnel, or drag from there to pull out the foot of its hill. The dots in the tray choose its ink. A sheet holds 24 hills. A funnel that would be too high or too low is moved to where its hill fits. Pouring beside the sheet, in a window that has been widened, widens the sheet.
- **Touch any flower** to replay its fall and learn its odds. Where flowers overlap, that's the one on top. Touch the paper or press Escape to go back.
- **A touch may slip.** A finger or mouse that's let go within 10 pixels of where it was pressed has touched and not dragged, however small the sheet is shown, on the easel or on a page. On a large sheet it may slip farther.
- **The arrow keys** move a ring over the paper, and Enter touches there. With Shift they begin a drag, which Enter finishes and Escape calls off.
- **The tray's buttons** pour a hill (P), take one back (Z), replay the falls from the luckiest down (R), stop or start the painting by itself (A), hurry it (H), take a fresh sheet (N), turn on sound (M), save the picture (S) and open the album (B). A finished picture stays for 25 seconds. If you've poured on it, or it isn't painting by itself, it stays until you take a fresh sheet.
- **Save the picture** makes a file of what's on the paper, without the faint funnel and pegs that follow the pointer, even during a drag. A hill that's really pouring keeps its own. Saving changes nothing on the easel.
- **Take back a hill** takes away the latest hill of yours that's on the easel's sheet, finished or still pouring, with all that grew from it. It doesn't ask, can't be undone, and works while a question is up. That hill's ink becomes your next, and any replay ends. It never takes a hill that the picture painted by itself or that a copy came with, and does nothing while the mist rises or in the album. The other hills and their flowers, the seal and any widening stay.
- **Once a sheet has been full,** painting by itself adds nothing more to it. All the room that you make is yours, and it's sealed once it's at rest.
- **The peas of a hill that you take back** go to the next hill that's poured, by you or by itself. So you're only sure of getting them while it isn't painting by itself. Then you can pour the same hill in a better place, but can't try again for a luckier one.
- **If you've poured on a sheet,** finished or not, and even if you've taken it all back, Fresh sheet and N ask "Clear your picture?", and only "Clear it" clears it. "Keep it", Escape or a touch anywhere else closes the question and does nothing more. Meanwhile the painting goes on, and the tray's keys still work, so S saves the picture.

An address such as `/?seed=7` paints the same picture each time, in a window of the same shape. Nothing is rigged, so about one hill in six has no flower at all.

The tray is always one row. If a blossom would be behind it, the sheet is lifted, or shown a little smaller, until it's clear.

## The album

The album is kept in this browser, and all of its tabs share it.

- **What's kept.** A sheet gets one page when it's sealed, or when you first pour on it. The page keeps up with it until the mist begins to rise or its tab goes, and then never changes. It loses a hill that you take back, even if that leaves bare paper. A page shows its picture finished: a hill that was still pouring is completed with its own peas, and flowers that had sprouted stay where they stood. It has a seal if its sheet had.
- **Looking.** Album (B) opens the newest page, by the browser's clock when each was first kept. The sheet on this tab's easel isn't shown. A page fills the window, whole. Its caption gives its place, its date, whether it's yours, its rarest flower (of equals, the first to sprout), its season and its tally. Newer and Older stop at the ends. Touching a flower, R, S and M work there. Nothing pours, and the easel waits. Escape ends a replay, or else closes the album, as B does. Opening or closing the album closes any question, as "Keep it" would.
- **Paint on** puts a copy of the page on the easel, as your picture, even before you pour on it. If the easel holds a picture of yours, it first asks "Clear your picture?". Only you add hills to the copy, and they get the peas that the sheet's next hills would have had. It's sealed once it's at rest. It gets a page of its own only when you pour on it, and the old page stays. The seasons go on from its own.
- **How many.** A page is yours if you've ever poured on it, and yours have no limit. The album holds 12 others. When there's a thirteenth, it spares the six newest of those, and of the rest drops the one whose rarest flower is commonest, the oldest of equals. No flower counts as commonest of all.
- **Remove** takes out any page, after asking "Remove this picture?". If that page's sheet is still on another tab's easel, it comes back only by a pour that you make afterward. Z, painting by itself, the seal, clearing the sheet and trying again never bring it back.
- **Reloads and trouble.** If the newest page is yours, a visit says "Your last picture is in the album." If the browser won't keep a page, it says "This picture couldn't be kept.", and says so again only if the picture has been kept since. It tries again when the picture changes, when any tab removes a page or adds one, and a last time as the picture leaves the easel. A tab that's closed or reloaded has no time for that last try. A page that can't be read, or that breaks a sheet's rules, is left out. It isn't counted or erased.

These must always hold:

- A page is just the picture that was painted, with the same peas, hills and flowers in the same places, at every look and in any window. Keeping, reopening or painting on never gives a hill new peas.
- No picture of yours leaves the album unless you choose "Remove it".
- Unless you've removed it, your picture is in the album as you left it, or you've been told since it was last kept that it couldn't be.
- A page that you've removed comes back only by a pour that you make afterward.
- A seed paints the same picture, whatever the album holds and however long you look at it.
- Taking back removes one hill of yours, with all of its own peas and flowers, and leaves no trace of it on the paper.
- The tally counts just the peas and flowers of the hills that are on the sheet.
- A saved picture shows only what was really poured.

## The rules

The proofs follow a pea from its draw to its vine, and say which hills and vines are sent to be painted. They don't cover the times and places on the paper, or the pixels. For all of these rules, it's only tested that each touch, key and button does its own job and no other, and which moves are touches. So it's only tested that "Clear it" and "Remove it" are the only ways to say yes.

| Rule | Proved | Only tested |
|-|-|-|
| Every bounce is an even chance. | A pea's route is one draw from Stet's generator among all the routes, just as it fell. At each peg, as many routes go left as right, whatever they do at the other pegs. | That the generator's draws are even. |
| No pea is steered. | A sheet's peas are the draws of its own generator, unchanged, in batches of 2,000. No two hills share a batch, and each new hill gets the first that isn't on the sheet. A pea moves half a slot at each peg in the way that it bounced, and lands where that takes it. Nothing is thrown away for better luck: a visit draws at most one seed, each new sheet is made once, and a sheet refuses a hill only when it has 24. Time and pouring take no hill away until the sheet is cleared, and it clears by itself only when its range is finished and every pea has landed. | That each sheet's generator comes from the visit's seed, and that a finished sheet with none of your hills does get cleared. That every pea lands, and that it and its one stroke are drawn along its route. |
| Your picture is never cleared until you choose "Clear it". | A sheet is yours if you've poured on it, even if you took it all back, or if it's a copy. Neither the mist nor Paint on takes such a sheet unless you've said yes, and that's good for one sheet only. Fresh sheet's asking changes nothing else, but for calling off a drag. "Keep it" only closes the question. | The other ways that the question closes. That a seed paints the same picture however long the question is open. |
| Taking back removes one hill of yours, and leaves no trace. | It removes the latest hill that you poured, with its peas and vines, and ends any replay. It never takes one that the picture painted by itself, or that a copy came with. Every other hill and vine is as it was, and so are the seal, the widening and whether it's painting by itself. The sheet is still yours. With nothing to take, or under the mist, it changes nothing. | That its funnel, pegs and rain are no longer painted, and that the other hills keep their own. Your next ink, and when the button is disabled. That its page loses the hill too. |
| Once a sheet has been full, the room on it is yours. | Painting by itself has finished with a full sheet, and nothing that you do on the easel starts it again. From then on, time adds no hill to that sheet. | That it's sealed once it's at rest, and that the next sheet paints itself. |
| The tally counts just the hills that are on the sheet. | The sheet has no vine but those of its hills' landed odd peas, after taking back too. | Adding up the peas and the open flowers, and showing them. |
| A hill's outline is where its peas landed. | Each slot of the heap counts exactly the landed peas whose routes end there. None is lost or counted twice. | That the outline passes through the top of each slot, keeps to a plain curve between them, and has the peas' area. That the ink's edge follows it. |
| A vine follows its own pea's route. | A hill has one vine for each landed pea that bounced the same way at least 23 times, and no others. The vine has that pea's route and that hill's pegs, for as long as that hill is on the sheet. | That it's drawn as one line from the landing through every bounce to its blossom, with a leaf at each bounce. That a touch finds the flower that's painted there, and that a replay retraces its route. |
| Every vine and hill that you see is its own peas' work. | Each hill is sent to be painted once, from back to front, with its own heap, pegs and vines. Every blossom is sent too. A replay sends that flower's own hill, pegs and pea. | That blossoms are painted in front of the hills. That the rain, falling peas, leaves and petals that the GPU keeps for a hill or a vine are really its own. That each frame paints the sheet and any replay, and that what's sent shows up at the right strength. |
| The unlikelier the landing, the more extravagant the blossom. | Of any two vines, the one whose pea strayed farther, on either side, has the longer odds, the greater radius, and more rings of petals, stamens, plumes and florets. Equal odds earn the same. A blossom has a brush mark for each stamen and plume, and for each petal that its species has in that many rings. | The figure for each landing's odds. That the marks have the right sizes, for each of the twelve odd slots, and that the florets get marks too. That a rarer blossom covers more paper with more marks, whatever its species. |
| A page is the picture that was painted. | A page is made with its sheet's season, paper, seed and hills, and with each blossom that has sprouted. When it's opened or painted on, each hill is in its place with the same peas, all landed, and those blossoms are where they stood. A copy's next hills get the peas that its sheet's would have. Each time a page is read, its flowers are checked against its hills' odd peas. | When a sheet gets its page, that the page keeps up, and that it then never changes. Its inks, its seal and its caption. That the page that's shown or copied is the one that you turned to. That the browser gives back what was stored, that a sound page is never left out, and that a spoiled one is. That painting by itself adds nothing to a copy. |
| No picture of yours leaves the album until you choose "Remove it". | Making room picks only pages that you haven't poured on, as many as there are over 12. Removing starts only from a yes to "Remove this picture?", and is given the album's current page. | That just those pages are then erased from the browser, so that making room erases none of yours. That no page is stored over another, with two tabs at once too. That the question closes if another page takes its page's place. |
| Your picture is kept, or you're told. | Each try stores the picture, finds that its page has gone, or marks it as refused until it's stored. You're told just when that mark is made. | That there's a try at each change, when any tab removes or adds a page, and as the picture leaves the easel. That each try has the picture as it is then, and what came of the try before. That the notice shows. |
| A page that you've removed comes back only by a later pour. | Once a page has been stored, a try stores it again only if the browser says that it's still there, or if you've poured since the try before. Only a pour that finds it gone puts an end to that. Nothing else stores a page. | That each try is given what came of the try before, and that a later pour does bring the page back. Looking and storing are two steps, so a removal in the few milliseconds between them would be undone. |
| The album keeps the newest and the luckiest. | Its pages are in order of date. The rule that picks a page to drop passes over the first six in its list, and picks the commonest of the rest, the last of equals. | Which flower is a page's rarest. That the list is all the pages that aren't yours, from the newest, and that the page that's picked is the one that goes. |
| A saved picture shows only what was really poured. | Every file is made from a canvas that has just been painted from the same sheet, with no preview of the pointer's. | That it's the picture that you were looking at, that the file is the same however you point, and that the easel keeps its preview and its drag. |
| Looking changes nothing. | While the album stays open, the easel isn't changed by time, by anything that you press or touch, or by what the album holds. Paint on draws nothing from the generator that deals the next sheets. | That opening and closing the album leave the seed's pictures as they were. That nothing pours on a page. |

The proofs are about calls that return, so they don't rule out a panic, and they trust Stet's experimental model of a page.

Nothing that the GPU does is proved. The tests in site/src/app.tests open the page on a GPU, read its words, and look in the picture for the funnel, pegs, peas, veils, hills, vines, flowers, replay, seal, mist, sun, geese, petals, leaves, fireflies and snow. They also compare points on every hill and vine, of a whole range, of each of its replays, of a full sheet, of sheets that a hill was taken from and of reopened pages, with a slow painter in paint/model.tests. The page has only been run on Chromium's software GPU, so its frame rate on a real one is unmeasured. The choice of notes is tested, but nobody has listened to them.

One poured hill stops the seasons, since the viewer's picture stays until they clear it. However long a sheet stays, its clouds, geese, petals and leaves keep their usual pace. That's tested at ages of up to 95 years, on the CPU. The clouds' shapes come round again each hour.

The album lasts as long as the browser keeps this site's data, so save any picture that you couldn't bear to lose. Each visit checks every page by pouring its peas again, while the painting goes on. With 1,000 full pages, that took about ten seconds on a busy machine, and taking in a later change took two.

Hills may run off the sides, and odd peas may land out of sight, so long as a replay always shows the landing, clear of the tray. That's tested in windows as small as 320 by 500 and 844 by 300. The range isn't narrowed to keep them in.

The brush takes two liberties, and both are within the spec. A common pea is drawn up to half a slot to one side of its route, never outside the slot where it lands, so that the strokes don't all lie on one line. An odd pea is drawn exactly on its route. And since all of a hill's vines meet at its top peg, each blossom has a leafless stalk from there to a free place.

The sun or moon is washed away just around any blossom that's in front of it, so that one of its own color still stands out.

A blossom's species comes from its route and not its odds. Species differ in shape, so one may have more or longer petals than a rarer flower of another, so long as the rarer is the grander as a whole.

The owner has chosen to leave these as they are. The seal may cover a blossom, and the weather may keep to a widened sheet's first width. "Remove this picture?" stays open when its page gains a hill. A second click where "Keep it" was is a touch on the paper. The page doesn't ask the browser to hold on to the album.

Four small faults from the second review in REVIEWS.md are still open. In a very small window a replayed pea can land behind the tray, and with a very large font the tray can cover blossoms. Enter does nothing the first time after the album has called off a keyboard drag. And about one seed in 225 puts a blossom in another place on a denser screen.

## The code

It's all in site/src. Read rules/ first, and then hill.stet, sheet.stet and world.stet, which hold all that happens and need no GPU. tracing.stet and album.stet say what a page is and which are kept, and desk.stet puts the album in front of the easel. shelf.stet stores the pages, paint/picture.stet draws a world, and studio.stet runs them all for the page in app.stet. saved/ records what's stored, so run `stet accept` after changing that.

The page uses Stet's look, icons, dialog, tooltips, shortcuts and toasts. It leaves out extra/zoomable, since a drag here sizes a hill, and a replay's close-up has to be painted afresh to stay sharp. It leaves out storage.records too, which saves changes all or none and has one flag for failure, where the album has to know of each page whether it was kept.
