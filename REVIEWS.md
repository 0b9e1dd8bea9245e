# Reviews

## 2027-01-08, at 01571c2

**Tried.** In Chromium, on its software GPU: two tabs with a full store, a real storage quota, Back and reload, saving, keys under a question, double clicks, a drag onto the tray, a full sheet with Z, odd seeds, and a phone that's turned. Without a browser: 150 random sittings of 250 steps, in windows from 1:20 to 40:1, with about 36,000 pages read back from their JSON and compared with the easel. Nothing panicked, no pea or flower changed, and no kept page was lost. No real GPU or real phone was tried.

### Bugs, worst first

Each starts with an empty album, at `/?seed=7` in a window of 1600 by 1000, unless it says otherwise. A full store is `set_storage_full`.

1. **Making room in another tab doesn't save a refused picture, which is then lost.**
   - Input: the album has one old page, and the store is full. In tab 1 press A and P, wait 30 seconds, press P, and wait 30 more. Let the store have room again, and in tab 2 remove the old page. Wait 15 seconds. In tab 1 press N, and choose "Clear it".
   - Right: the album has the picture, with 6,000 landed. README.md says that tabs share the album, and that it "tries again when the picture changes or you remove a page". It does if the page is removed in tab 1.
   - Seen: "The album is empty".
2. **A removed page comes back without a new pour, if a store was refused earlier.**
   - Input: in tab 1 press A and P, and wait 20 seconds. Fill the store, and press P, which says "This picture couldn't be kept." Wait 30 seconds, and let the store have room again. In tab 2 remove that page, which leaves the album empty. In tab 1 press Z.
   - Right: the album stays empty. README.md says that the page "comes back only if you pour on it again, and not if you take a hill back".
   - Seen: it's back as "1 of 1", with 4,000 landed. If tab 1 is left painting by itself, it comes back within 15 seconds with no input at all.
3. **On a phone, a touch on a flower of a widened sheet pours a hill if the finger slips 5 pixels.**
   - Input: on a touch screen of 390 by 800, press A and wait 20 seconds. Turn to 800 by 390, touch (100, 150), wait 25 seconds, and turn back. Put a finger on the blossom at (206, 528), move it 5 pixels right, and lift it.
   - Right: the Stray rattle aster is replayed, by "Touch any flower to replay its fall". That much slip is an ordinary tap, and it does replay that flower before the sheet is widened.
   - Seen: no replay, and a new hill. The tally goes from 4,000 to 6,000. A slip of 4 pixels replays it.
4. **S saves the pointer's preview into the picture.**
   - Input: in a window of 640 by 400, press A and P, and wait until all is at rest. Move the mouse to (110, 150), and press S a second later.
   - Right: the file has the picture, as it does when the mouse isn't on the paper.
   - Seen: it also has a funnel at the pointer and a whole field of pegs, for a hill that was never poured.

### For the owner to decide

- **Should painting by itself add to a finished picture after Z?** Press P 23 times, and wait 30 seconds, for a full, sealed sheet. Press Z twice, for 44,000 landed. It pours a hill of its own, for 46,000, and that one can't be taken back. Taking back all of yours leaves 22,000, and not the 2,000 that weren't yours.
- **Should a sheet be left one hill short of its seal?** Press P 23 times, and Z two seconds later. After 200 seconds there's still no seal, since the last place is held for you. Nothing says so.
- **Should a taken-back hill's peas wait for you?** Press P and Z, wait 6 seconds, and press P. The picture's own next hill has taken your two flowers, and yours has other peas. So README.md's "you can pour the same hill in a better place" is only sure while it isn't painting by itself, and "can't try again for a luckier one" likewise.
- **Should Z be so easy to slip onto?** There's no way to put a hill back, and its page loses it at once. A double click on the button takes two hills, and Z takes one while "Clear your picture?" is up.
- **May the seal cover a blossom?** At `/?seed=178` it covers about half of one, with no input. That was the only one of seeds 1 to 200 with a blossom's middle under the seal. A touch at (1530, 80) on seed 7's sealed sheet puts two partly under it.
- **Should "Remove this picture?" close when its page gains a hill in another tab?** It stays open, so "Remove it" is then about a picture that has changed. Such a change also cuts off a replay on that page.

## 2027-01-08, a second look, at 899f9aa

The code is the same as above, so those four bugs still stand. This review looked elsewhere.

**Tried.** The built site in Chromium, on its software GPU: small and zoomed windows, large fonts, dense screens, keyboard drags, modifier keys, several keys within one frame, the starting and stopping of sound, blocked storage, site data cleared during a visit, and a crash of the GPU's process. 21 random sittings of 150 keys, clicks, touches and resizes had no panic, and lost no page of the viewer's. An album of 1,000 full pages opened in under 4 seconds, kept a pour that was followed a second later by a reload, and didn't grow in memory over 40 turns. Without a browser, the 139 million peas of seeds 1 to 6,300 went right as often as left at every row. No real GPU or real phone was tried, and nobody listened to the sound.

### Bugs, worst first

All four are small, and none loses a picture. Each starts with an empty album, at `/?seed=7` in a window of 1600 by 1000, unless it says otherwise.

1. **In a small or zoomed window, a replayed pea lands behind the tray.**
   - Input: in a window of 480 by 320, wait 20 seconds, press R, and wait 10 more.
   - Right: the Stray rattle aster's pea lands in view. README.md says that "a replay always shows the landing, clear of the tray".
   - Seen: it lands behind Ink 5, at about (153, 275). The tray begins at 269. It's behind the tray at 533 by 333 too, which is a window of 1600 by 1000 zoomed to 300%.
2. **With the browser's font set larger, the tray covers blossoms.**
   - Input: set Chromium's font size to "Very large" (`--blink-settings=defaultFontSize=24`). In a window of 1000 by 400, press A, touch (500, 300) twelve times, and wait 30 seconds.
   - Right: "If a blossom would be behind it, the sheet is lifted, or shown a little smaller, until it's clear."
   - Seen: the tray takes the lowest 77 pixels, and covers part of three blossoms, near (429, 318), (476, 317) and (507, 319).
3. **Enter does nothing the first time, after the album has called off a keyboard drag.**
   - Input: press A, and wait 20 seconds. Press Shift+Left three times, B twice, Left five times, and Enter. Wait 20 seconds.
   - Right: a hill is poured at the ring, for 4,000 landed, since "Enter touches there". It is poured if the Bs are left out.
   - Seen: nothing is poured, and the tally stays at 2,000. A second Enter pours.
4. **A seed can paint a different picture on a denser screen, in the same window.**
   - Input: leave `/?seed=157` until it's sealed, once at a pixel ratio of 1 and once at 2.
   - Right: the same picture. README.md says that an address "paints the same picture each time, in a window of the same shape".
   - Seen: the eighth blossom, a rattle aster, is at (485, 172) on one and (501, 119) on the other. Without a browser, given those two canvases' shapes, 28 of seeds 1 to 6,300 moved a blossom by over 5 pixels, and seed 4918 moved one by 205.

### For the owner to decide

- **Should a second refusal be told, once the first has been put right?** "Once for that sheet" is as you asked, but it can lose hills with no warning. With one old page and a full store, press A and P, and be told. Make room by removing the old page, and the picture is kept. Let the store fill again, and press P four times, for 12,000 landed. Nothing is said. Clear the sheet and reload. It says "Your last picture is in the album.", but that page has only 4,000. For this, IndexedDB's writes were made to fail as if over quota.
- **Should the page ask the browser to keep the album?** It never calls `navigator.storage.persist()`, so a browser that's short of room may drop every page. README.md warns that the album can go, but the page itself doesn't.
- **Should a double click on "Keep it" pour a hill?** The second click reaches the paper, so it adds a hill to the picture that you've just chosen to keep. Z takes it back.
- **Should the weather cover a widened sheet?** Begin "First snow" at 390 by 800, turn to 800 by 390, and pour at (100, 150) and (700, 150). It snows only down the middle strip, and on neither of those hills.
