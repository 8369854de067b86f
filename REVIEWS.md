# Reviews

## 2027-01-08, after renaming was added

I drove the built page in real Chromium. I tried renames by mouse and keyboard, 13 odd names through the address and a reload, Undo among other changes, 14 odd or broken files, 300 globes, a real storage quota, 25 pairs of simultaneous renames in two tabs, and a browser killed after a rename. Snow saved after rough play and after renames always had 4,000 flakes with their weights, inside the glass, and no two settled in one cell. Outside the browser, 120 renamed globes at ten tilts all came to rest and then gathered in the crown, and none of 3,000 cities had a sealed pocket of water.

### Bugs, worst first

1. **Undo puts a globe in the wrong place, if a name that was removed earlier has come back.** Each case is in one tab, with no reload.
   - Input: the cabinet holds Lima, Oslo, Kyoto, Riga. Remove Riga, and dismiss its Undo. Remove Oslo, type Riga and keep it, and then press Undo.
   - Right: Riga, Lima, Oslo, Kyoto. README.md says that it "goes back behind as many as stood ahead of it, and behind any that were kept since". That's what the page gives if Riga was never there before.
   - Seen: Riga, Oslo, Lima, Kyoto.
   - With a file: from Riga, Lima, Oslo, Kyoto, remove Riga and dismiss. Remove Oslo, add a file that holds Riga, and press Undo. It gives Lima, Kyoto, Oslo, Riga, and not Lima, Oslo, Kyoto, Riga.
   - With renames: from Oslo, Lima, Riga, remove Lima. Rename Oslo as Lima and then as Bern, and remove Bern. Undo Lima and then Bern. It gives Lima, Bern, Riga, and not Bern, Lima, Riga.

2. **An open Rename field can rename a different globe.**
   - Input: the cabinet holds A, B, C. In one tab, open Rename on C and type Mine. In another, rename C as D, and then A as C. Press Enter in the first.
   - Right: a refusal, as README.md promises "if another tab has taken the globe away", or else A's globe left alone. A rename "changes no other globe".
   - Seen: Mine, B, D, with nothing said. The globe that was A got the name.

### For the owner to decide

README.md names or allows each of these.

- **Should a rename warn before it spoils drifts?** Renaming an upright Oslo at rest as Bergen loosened 1,793 of its 4,000 flakes, and renaming it back left 1,896 loose. There's no Undo, so mending a typo can cost nearly half of the arrangement for good.
- **Should the page be used on plain http?** There, two tabs that rename different globes at the same moment can lose one rename, and that globe's snow with it. That happened on the 17th try, and never on localhost.
- **Should garbling that breaks a line of snow in two get the whole file refused?** It does, though other garbling of that line costs only that globe its snow.
- **Should a removed globe's name be held while its Undo is on offer?** Another globe can be renamed to it with no warning, and Undo then can't bring the removed one back. This one I took from the project's own test.

## 2027-01-08, a second look, where the first didn't go

I drove the built page in headless Chromium 156 on Linux, without a GPU. I tried hidden tabs, a restart of the browser's graphics, postcards, double clicks, and wrong files of up to 2.5 GB.

I found nothing wrong with Back, a page restored from the browser's back-forward cache, odd links, 300 fast keystrokes, keys pressed in the cabinet, twelve Undo offers at once, a drag while another tab keeps or removes, site data cleared under an open page, eleven odd or reformatted files, or sideways scrolling on three small screens. Outside the browser, three cities stepped at 60, 120, 144 and 240 frames a second all came to rest after each move, and gathered 4,000 flakes in the crown.

### Bugs, worst first

1. **Add from a file all but stops while its tab is hidden.**
   - Input: in an empty browser, add a sound file of 100 globes, each with snow. At once switch to another tab, and stay there.
   - Right: it's added in seconds. README.md says about four, and it took 3.8 with the tab in front.
   - Seen: no globe had been added after 7 minutes, nor after 8 in a second try. Going back to the tab then finished it in 2.5 seconds. A file of 40 globes wasn't added after 200 seconds. Nothing says that the tab has to stay in front.

2. **Save a postcard is ignored, and nothing is said, while an earlier postcard is still being made.**
   - Input: an old shelf holds four names, so each gets a fresh snowfall. Choose each in turn, wait a second and a half, and press Save a postcard. The presses are 2.7 seconds apart.
   - Right: four postcards, since each press asked for a different city. Or else the page says that it's busy.
   - Seen, three times out of three: two postcards. One took up to 7 seconds to arrive while snow was falling, against 0.2 at rest. So a download that follows a press can be the earlier city's. A faster machine may show this less.

3. **A very large file that isn't a cabinet gets an uncaught error, and no refusal.**
   - Input: Add from a file, with 600 MB or 1 GB of random bytes, as when a video is picked by mistake.
   - Right: "That file isn't a cabinet of globes…", which files of 50 and 300 MB get. README.md says that such a file is refused.
   - Seen: the page says nothing, and the console has an uncaught `RangeError: Invalid string length`. At 600 MB the page froze for 5 seconds. Nothing kept was changed, and a sound file could be added afterward.

### For the owner to decide

- **Should a postcard's file name be cut short?** It holds the whole name. No postcard was saved for a name of 226 Latin letters, though one was for 225. The browser cancelled the download. One with a window may ask for a shorter name, which I couldn't try, so I don't count this as a bug.
- **Should a browser that blocks site data be said to have "no room"?** That's what Keep this globe says there, and making room won't help.
- **Should `/index.html` show the globe?** It says "There's nothing at this address", so a host that links to the file by name shows no page.
