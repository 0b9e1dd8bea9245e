# Where the Odd Peas Land

This web page paints a picture out of chance, for you to watch or to join in. Inky peas rattle through 28 rows of pegs, 2,000 to a funnel, and their heaps stain the paper with misty hills. About one pea in 1,096 bounces the same way at least 23 times. That odd pea sprouts, climbs back up its own zigzag, and flowers. A finished range is stamped with a seal, and mist clears it away for the next of five seasons. An album keeps your pictures, and the luckiest of the rest.

## Run it

You need Stet, and a browser that has WebGPU.

    stet run

Open http://127.0.0.1:8080/?seed=7 in a window of 640 by 400. Press H at once to hurry the painting, and wait 45 seconds. The tally under the title now says "Spring rain · 22,000 landed, 20 in flower". Press R, and the luckiest fall is replayed, which is the Wayward zigzag lily's.

The seed in the address decides the peas, and without one each visit gets its own. `stet prove` checks the proofs. `stet test` runs the tests, which need Chromium and take up to half an hour.

## Paint on the easel

Touch the paper to place a funnel, or drag from there to pull out the foot of its hill. A funnel that's too high or too low is moved to where its hill fits, and pouring beside the sheet widens it. A sheet holds 24 hills. The dots in the tray choose your next ink.

Touch a flower to replay its fall and learn its odds, while the pouring waits. Where flowers overlap, you get the one on top. Touch the paper or press Escape to go back. A press that's let go within 10 pixels is a touch and not a drag, however small the sheet is shown. On a large sheet it may slip farther.

| Key | Button in the tray |
|-|-|
| P | Pour a hill |
| Z | Take back a hill |
| R | Replay a fall, the luckiest first |
| A | Paint by itself |
| H | Hurry |
| N | Fresh sheet |
| M | Sound |
| S | Save the picture |
| B | Album |

The arrow keys move a ring over the paper, and Enter touches there. With Shift they begin a drag, which Enter finishes and Escape calls off. The tray is always one row. If a blossom is low enough to be behind it at the usual font size, the sheet is lifted or shown a little smaller.

A sheet is *your picture* once you've poured on it, even if you take every hill back. A finished sheet stays for 25 seconds, but waits for Fresh sheet if it's yours or Paint by itself is off. If it's yours, Fresh sheet first asks "Clear your picture?". "Keep it", Escape or a touch elsewhere only closes the question. Meanwhile the painting goes on, and the tray's keys still work.

Take back a hill removes the latest that you poured on this sheet, even while it's pouring. It ends any replay, and makes that hill's ink your next. It does nothing under the mist or in the album. The hill's peas go to the next hill that's poured, by you or by itself. So with Paint by itself off you can pour the same hill in a better place, but can't try again for a luckier one.

## Look through the album

The album is kept in this browser, and all of its tabs share it. A sheet gets one page when it's sealed, or when you first pour on it. The page keeps up with it, even down to bare paper, until the mist begins to rise or its tab goes. Then it never changes. It shows the picture with every pea landed, and with a seal if its sheet had one.

The album opens at the newest page, by the browser's clock when each was first kept, and leaves out the sheet on this tab's easel. A page is shown whole, with a caption that gives its place, date, painter, season, tally and rarest flower (of equals, the first to sprout). Newer and Older stop at the ends. Touching a flower, R, S and M work there, but nothing pours. Escape ends a replay, or else closes the album, as B does. Opening or closing the album closes any question.

Paint on puts a copy of the page on the easel, and asks before it replaces your picture. The copy is your picture at once, but gets its own page only when you pour on it, and the old page stays. Only you add hills to it, and they get the peas that its sheet's next hills would have had. It's sealed once it's at rest, and the seasons go on from its own.

Remove takes out any page, after asking "Remove this picture?". There's no limit on pages that you've poured on, and the album holds 12 others. For a thirteenth it spares the six newest, and of the rest drops the one whose rarest flower is commonest, the oldest of equals. No flower at all counts as commonest.

If the newest page is yours, a visit says "Your last picture is in the album." If the browser refuses a page, you're told "This picture couldn't be kept.", and are told again only if it has been kept since. It's tried again when the picture changes, when any tab adds or removes a page, as the mist rises and as the sheet leaves the easel. A page that can't be read, or that breaks a sheet's rules, is left out, and isn't counted or erased.

## What is proved, and what is only tested

The rules in bold must always hold, within the limits in the next section.

### The peas

**Every bounce is an even chance.** It's proved that a pea's route is one draw among all the routes, and that at each peg as many of them go left as right. That the generator's draws are even is only tested.

**No pea is steered.** It's proved that a sheet's peas are its generator's draws, unchanged, and that each new hill gets the first 2,000 that aren't on the sheet. It's also proved that only its bounces move a pea, and that no seed or sheet is drawn again for better luck. It's only tested that the generator comes from the visit's seed, and that every pea lands and is drawn along its route.

**A hill's outline is where its peas landed.** It's proved that each slot of a heap counts exactly the landed peas whose routes end there. The curve through those counts, and the ink's edge, are only tested.

**A vine follows its own pea's route.** It's proved that a hill has one vine for each odd pea that has landed, with that pea's route, and no others. It's also proved that each hill is sent to be painted once, from back to front, with its own heap, pegs and vines, and that a replay sends its flower's own. How a vine is drawn, and which flower a touch finds, are only tested.

**The unlikelier the landing, the more extravagant the blossom.** It's proved that longer odds earn a greater radius and more rings of petals, stamens, plumes and florets, and that equal odds earn the same. It's only tested that the odds are right, and that a rarer blossom covers more paper, whatever its species.

### The easel

**Your picture is never cleared until you choose "Clear it".** It's proved that neither the mist nor Paint on takes it without a yes to the open question, and that a yes is good for one sheet. It's also proved that the mist rises by itself only over a finished range. That it does rise there is only tested.

**Taking back removes one hill of yours, with all of its peas and flowers, and leaves no trace.** It's proved that it takes your latest, and never one that was painted by itself or came with a copy, and that the other hills, their vines, the seal and any widening stay. That nothing of it is still painted, or still on its page, is only tested.

**Once a sheet has been full, painting by itself adds nothing to it.** That's proved. It's only tested that the sheet is then sealed once it's at rest.

**The tally counts just the peas and flowers of the hills on the sheet.** It's proved that a sheet has no vines but those of its hills. Adding them up and showing them are only tested.

**A saved picture shows only what was really poured.** It's proved that each file is painted afresh from a sheet, without the faint funnel and pegs that follow the pointer. It's only tested that this is the picture you were looking at, with the funnel and pegs of any hill that's really pouring, and that saving changes nothing on the easel.

### The album

**A page is the picture that was painted, at every look and in any window, and no hill of it ever gets new peas.** It's proved that a page is made with its sheet's hills, peas and blossoms, and that opening or copying it puts the same ones in the same places. When a sheet gets its page, how that keeps up, its inks, seal and caption, and what the browser gives back are only tested.

**No picture of yours is taken out of the album unless you choose "Remove it".** It's proved that making room picks only pages that you haven't poured on, and that a removal starts only from a yes about the current page. It's also proved that, given the others from the newest, it spares six and picks the commonest of the rest. It's only tested that it's given those, that just the right pages are erased, and that no tab stores a page over another's.

**Unless you've removed it, your picture is in the album as you left it, or you've been told since it was last kept that it couldn't be.** It's proved that each try stores it, finds its page gone or marks it as refused, and that you're told just when that mark is made. When the tries happen is only tested.

**A page that you've removed comes back only by a pour that you make afterward.** It's proved that once a page has been stored, a try stores it again only if the browser says that it's still there, or you've poured since the try before. Only a pour that finds it gone ends that check. It's only tested that each try is given what came of the last.

**A seed's pictures don't depend on what the album holds, or on how long you look at it.** It's proved that time, your inputs and the album's pages leave the easel alone while the album stays open. Opening and closing it are only tested.

### Everything else

Take anything that isn't called proved above as only tested. That includes which key, button or touch does what, and all that the GPU does. The tests open the page in Chromium, read its words, and compare its pixels with a slow painter's. The proofs are about calls that return, so they don't rule out a panic, and they trust Stet's experimental model of a page.

## Limits

These are the limits of the album.

- It lasts only as long as the browser keeps this site's data, and the page doesn't ask it to. So save any picture that you couldn't bear to lose.
- A tab that's closed or reloaded gets no last try at a refused picture.
- Looking for a page and storing it are two steps, so a removal in the few milliseconds between them is undone.
- If your first pour on a sealed sheet is refused, and its old page is then dropped as a thirteenth, only another pour keeps it.
- "Remove this picture?" stays open if its page gains a hill in another tab. Such a change also cuts off a replay on that page.
- Each visit checks every page while the painting goes on, which took about ten seconds for 1,000 full ones on a busy machine.

These are the limits of the controls.

- Taking back doesn't ask and can't be undone. A double click takes two hills, and Z works while "Clear your picture?" is up.
- The second click of a double click on "Keep it" is a touch on the paper, and may pour a hill.
- After the album has called off a keyboard drag, Enter does nothing the first time.
- How far a touch may miss a flower is measured on the paper, so it's tiny on a phone's widened sheet.

These are the limits of the picture.

- A seed repeats its picture only in a window of the same shape. Even then, about one seed in 225 puts a blossom in another place on a denser screen.
- Hills may run off the sides, and odd peas may land out of sight. A replay brings the landing into view, but in a very small window, such as 480 by 320, it can be behind the tray.
- With a very large font, the tray can cover blossoms. The seal can cover one at any size.
- The weather keeps to a widened sheet's first width.
- The page has only been run on Chromium's software GPU. No real GPU or phone has been tried, and nobody has listened to the sound.

## The brushwork

Nothing is rigged, so about one hill in six has no flower. A common pea is drawn up to half a slot off its route, so that the strokes don't all lie on one line, but it lands in its own slot. An odd pea is drawn exactly on its route, and its vine has a leaf at each bounce. A hill's vines all meet at its top peg, so each blossom has a bare stalk from there to a free place. Its species comes from its route and not its odds, so it may have more or longer petals than a rarer flower of another. The sun or moon is washed away around a blossom that's in front of it. Clouds, geese, petals and leaves keep their pace however long a sheet stays, and the clouds come round again each hour.

## The code

It's all in site/src, and is best read in this order.

| Files | What they hold |
|-|-|
| rules/, hill, sheet | The peas, and the paper that they land on |
| world, world/, authorship, gaze | A sheet in the window, whose it is, and how it's being looked at |
| tracing, album, viewing | What a page is, which pages stay, and leafing through them |
| desk | The easel, the album in front of it, and the question |
| keeping, shelf | When a picture is stored, and how |
| paint/ | What the GPU draws |
| studio, app | Each frame's work, and the page |

A file's tests are beside it, and those that open the page are in app.tests and in_browser/. To run one file's, use `stet test site/src/world.tests`. saved/ records what's stored, so run `stet accept` after changing that.

The page uses Stet's look, icons, dialog, tooltips, shortcuts and toasts. It leaves out extra/zoomable, since a drag here sizes a hill, and a close-up has to be painted afresh to stay sharp. It leaves out storage.records, which has one flag for failure, since the album has to know of each page whether it was kept.
