# Reviews

## 2027-01-08, after renaming was added

I drove the built page in real Chromium. I tried renames by mouse and keyboard, 13 odd names through the address and a reload, Undo among other changes, 14 odd or broken files, 300 globes, a real storage quota, 25 pairs of simultaneous renames in two tabs, and a browser killed after a rename. Snow saved after rough play and after renames always had 4,000 flakes with their weights, inside the glass, and no two settled in one cell. Outside the browser, 120 renamed globes at ten tilts all came to rest and then gathered in the crown, and none of 3,000 cities had a sealed pocket of water.

### Bugs, worst first

1. **A browser that's killed just after a rename loses that globe's snow, and nothing is said.**
   - Input: turn Pargue over, let it settle, keep it, and quit the browser normally. Start it again, rename Pargue as Prague, and see the cabinet say Prague. Kill the browser (SIGKILL) 1, 2 or 3 seconds later, and start it again.
   - Right: Pargue or Prague, upside down with 4,000 flakes on the glass. "A rename happens whole or not at all." README.md lets a crash lose the last minute's changes, but this snow was kept in an earlier session.
   - Seen, three times out of three: the shelf says Pargue, which is upright with a fresh snowfall. Typing Prague gives a fresh snowfall too. A saved file has `{"name":"Pargue"}` with no snow, and renaming it again doesn't bring the snow back. A kill after 10 or 30 seconds, or a normal quit, left Prague whole.

2. **Undo puts a globe in the wrong place, if a name that was removed earlier has come back.** Each case is in one tab, with no reload.
   - Input: the cabinet holds Lima, Oslo, Kyoto, Riga. Remove Riga, and dismiss its Undo. Remove Oslo, type Riga and keep it, and then press Undo.
   - Right: Riga, Lima, Oslo, Kyoto. README.md says that it "goes back behind as many as stood ahead of it, and behind any that were kept since". That's what the page gives if Riga was never there before.
   - Seen: Riga, Oslo, Lima, Kyoto.
   - With a file: from Riga, Lima, Oslo, Kyoto, remove Riga and dismiss. Remove Oslo, add a file that holds Riga, and press Undo. It gives Lima, Kyoto, Oslo, Riga, and not Lima, Oslo, Kyoto, Riga.
   - With renames: from Oslo, Lima, Riga, remove Lima. Rename Oslo as Lima and then as Bern, and remove Bern. Undo Lima and then Bern. It gives Lima, Bern, Riga, and not Bern, Lima, Riga.

3. **A rename that's refused for lack of room stops Undo from working.**
   - Input: keep Pargue, Lima and Oslo with their snow. Put the site over its quota (DevTools' `Storage.overrideQuotaForOrigin` to 1,000 bytes, and wait 32 seconds). Remove Oslo, try to rename Pargue as Prague, press Escape, and press Undo.
   - Right: Oslo comes back with its snow, as it does under that quota if no rename is tried. With no room, a rename is to "change nothing", and a removed globe "still goes back to its own place with Undo".
   - Seen: the rename says "Nothing has changed", but Oslo's snow has gone from the browser. Undo says "Couldn't bring Oslo back, since this browser has no room."

4. **An open Rename field can rename a different globe.**
   - Input: the cabinet holds A, B, C. In one tab, open Rename on C and type Mine. In another, rename C as D, and then A as C. Press Enter in the first.
   - Right: a refusal, as README.md promises "if another tab has taken the globe away", or else A's globe left alone. A rename "changes no other globe".
   - Seen: Mine, B, D, with nothing said. The globe that was A got the name.

### For the owner to decide

README.md names or allows each of these.

- **Should a rename warn before it spoils drifts?** Renaming an upright Oslo at rest as Bergen loosened 1,793 of its 4,000 flakes, and renaming it back left 1,896 loose. There's no Undo, so mending a typo can cost nearly half of the arrangement for good.
- **Should the page be used on plain http?** There, two tabs that rename different globes at the same moment can lose one rename, and that globe's snow with it. That happened on the 17th try, and never on localhost.
- **Should snow that the browser won't open be called damaged?** With IndexedDB made to fail, a rename was rightly refused. But the page said that sound snow "is damaged", and Save the cabinet wrote `"snow":"damaged"` in its place, so that file is no backup. The snow came back once IndexedDB did.
- **Should garbling that breaks a line of snow in two get the whole file refused?** It does, though other garbling of that line costs only that globe its snow.
- **Should a removed globe's name be held while its Undo is on offer?** Another globe can be renamed to it with no warning, and Undo then can't bring the removed one back. This one I took from the project's own test.
