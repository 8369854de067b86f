# City in a Snow Globe

Type any name, and get a snow globe with a skyline grown from it. Its water keeps swirling after you let go, leaves eddies behind the towers, and lays 4,000 flakes on the ledges and in the streets.

| To | Do this | Key |
|-|-|-|
| Shake it | Drag the glass to and fro, tap it, or press Shake | S |
| Twist it | Drag around the rim, or press Twist | T |
| Tilt it | Let go of the rim partway, and it stays there | ← → |
| Make a blizzard | Turn it over, wait for the snow to gather in the crown, and set it upright | U |
| See the eddies | Switch on Show the currents | C |

You can keep globes with their snow in your browser, arrange and rename them in a cabinet and take that to another browser. You can also save a postcard of one, or copy a link to it.

It's written in Stet, whose pages are experimental. It has only been tried in Chromium, without a GPU. There, a full blizzard ran at about 20 to 40 frames a second, and most of that time went on painting. A file of 100 globes was 13 MB, and took about four seconds to add and two or three to save. A screenful of the cabinet took about two to paint, the first time that it was seen. Renaming one of the 100 took under two, or about nine with a name of 99,000 letters.

    stet run --watch    # serves it at http://127.0.0.1:8080
    stet test           # needs Node 22.15 or later, and Chromium
    stet test --scripts # also kills a real Chromium, and breaks its storage and graphics
    stet prove
    stet release        # writes the site to site/dist

slow/quota.mjs has to wait for a real quota, so it's run by hand: `stet build`, and then `SITE=site/tmp/site slow/quota.mjs`.

## Which names are the same

Names are the same if they differ only in capitals, in extra spaces, in how an accent was typed, or in these ways. The list is closed, so other accents, punctuation and letters count.

- Every Unicode white space is an ordinary space.
- U+2018, U+2019, U+02BB and U+02BC are the straight apostrophe. U+201C and U+201D are the straight double quote.
- İ, I, ı and i are one letter. So is I or i followed by a combining dot above, even if a mark below it was typed between them.
- These invisible characters count for nothing, wherever they stand: U+00AD, U+200B to U+200F, U+202A to U+202E, U+2060, U+2066 to U+2069, U+FE0E, U+FE0F and U+FEFF. A name of only these and spaces is blank, and a blank name shows Nowhere.

Each gets the city of its plain spelling, which has ordinary spaces, straight marks, i and nothing invisible. The single letter ŉ (U+0149) isn't listed, so it has a city of its own, though its capitals, ʼN, count as 'n.

The plaque, shelf and postcard show the collector's own spelling, with one ordinary space between words. Invisible characters stay in a word, and go if they stand alone between spaces. A shelf that holds several spellings of one name shows it once, with the place and spelling of the newest, and removing it removes them all.

## The collection

- **Keep this globe keeps the moment:** the tilt, each flake's cell and weight, and for a settled flake, how it lies and the tilt that it settled at. Currents aren't kept, so drifting flakes sink on through still water.
- **A kept name has that snow and tilt at once,** with no turn or jolt, whether it comes from the shelf, the field, a link or a reload. Any other name gets a fresh snowfall. Retyping a name as one that counts as the same leaves the snow alone, and a link carries only the name.
- **Playing never changes what's kept.** Keep this snow replaces a globe's snow and tilt, and leaves its place and spelling. Choosing the globe that's on show puts its kept snow back.
- **An old shelf keeps its names and their order.** Those globes get a fresh snowfall until their snow is kept.
- **The cabinet and the shelf have one order,** and show each globe's name, snow and tilt. A newly kept globe goes first. In the cabinet, a globe can be chosen, moved, renamed or removed, by mouse, touch or keyboard. Every removal offers Undo, which brings back its snow and place.
- **A double click or tap on Keep this globe or Remove this globe acts once.** After any press of that button, by a key too, it ignores that globe for three quarters of a second.
- **It holds at least 100 globes.** If the browser has no room for a change, the page says so, and nothing changes.
- **While Undo is on offer, no change in any tab takes that globe's room.** Its snow goes when the offer does. If the tab closes first, it goes ten seconds into a later visit, or sooner if the room is needed.
- **A crash may lose the last minute's changes, but a globe that comes back has its snow.** A full browser is the exception. There, a removed or renamed globe's old snow goes at once even so, and a crash within that minute can bring the globe back without it.
- **Tabs share one collection,** but a change in one never disturbs the snow on show in another.
- **Save the cabinet downloads one file. Add from a file** puts that file's globes after those that are there, in the file's order. It skips a name that counts as the same as a kept one, or as an earlier one in the file, and says how many it added and skipped. A file that isn't a cabinet, or is cut short, is refused and changes nothing.
- **Damaged snow isn't used at all,** whether it's in a file or in the browser. That globe keeps its name and place and gets a fresh snowfall, and the page says so. A saved file has "damaged" in its place. The others are unaffected.
- **Snow that the browser won't read just now is never called damaged.** The page says that it couldn't read it, and the globe has a fresh snowfall meanwhile. Save the cabinet says that it couldn't, and downloads nothing. The snow is read again when the globe is next chosen or comes into view.
- **If the browser restarts its graphics, every globe is drawn again unasked,** with no flake disturbed.

### Renaming

- **Each globe in the cabinet has a Rename button.** It opens a field that holds the present name, ready to type over. Enter or Save confirms. Escape or Cancel changes nothing, and leaves the cabinet open.
- **The new name may be any name, of any length,** and is spelled as a typed name is. The globe has that name's city and plaque, in the cabinet, on the shelf and in a saved file. The old name is no longer kept, in any spelling, unless it counts as the same as the new one.
- **The globe keeps its place, its tilt and its snow, as undisturbed as it can be.** A new spelling changes no flake. In another city, each flake keeps its weight, and only these change:
  - A flake that a building now covers goes to the nearest open water, counted in steps across and down, and is adrift there.
  - A settled flake is adrift where it lay if its drift now has nothing to lie on, or would lie on the underside of a ledge.
- **A globe with no snow, or damaged snow, still gets a fresh snowfall.** Damaged snow stays damaged, even if it would fit the new city.
- **A blank name is refused, and so is one that counts as the same as another kept globe's.** The page says why, and leaves the field open. It does the same if the browser has no room or won't open the globe's snow, or if another tab has taken the globe away.
- **A rename happens whole or not at all, and changes no other globe.** One that's been removed still goes back to its own place with Undo.
- **If the globe is on show in this tab, the name field, the plaque and the address follow it.** A new spelling leaves the snow on show alone, and any other name comes on show with what's kept. Other tabs' shelves follow, but what they have on show stays as it is.

### The file

It's JSON in UTF-8, with the globes in their order. A globe with no kept snow has no `snow`, and one whose snow was lost to damage has `"snow": "damaged"`.

    {"snow_globe_cabinet":1,"globes":[
    {"name":"Prague","snow":
    {"tilt":3.141592653589793,"rests":[{"bed":"north","down":[0,-1]}],"flakes":[[240,5,0.25,0],[118,200,0.75,null],…]}
    },
    {"name":"Lima"}
    ]}

- `tilt` is in radians, clockwise from upright. It counts whole turns, up to a billion radians either way.
- A flake is `[column, row, weight, rest]`. The middle of the glass is column 240 and row 240, rows count toward the streets, and the ground starts at row 366. A weight is from 0 to 1. `rest` is null for a drifting flake, and otherwise a place in `rests`, counted from 0.
- A rest's `bed` is the side that the flake lies on: `north` (toward the crown), `east`, `south` or `west`. Its `down` is the way that gravity pointed when it settled, which is the sine and cosine of the tilt then.
- Any layout is read. The page gives each globe's snow a line to itself, and if that line is garbled so badly that it isn't JSON, only that snow is lost. Any other fault in the JSON, or a globe with no name, gets the file refused.

In the browser, the names are in local storage under `shelf`, as they always were. Each globe's `snow` is a file of its own in IndexedDB, under `snow/` and its name's key. A crash can set local storage back, so before a globe's snow is deleted, or written under a name that isn't kept, the names are copied to the file `shelf.copy`. Local storage has that copy's number under the same key, and names that are older than the copy are replaced by it.

Snow is damaged if it doesn't have that form, or breaks one of these rules in its name's city.

- There are 4,000 flakes, and each is in open water.
- A settled flake has a cell to itself. It lies on a building, the ground, the glass or a settled flake that lies the same way.
- It could have settled there. So its `down` has a length of 1 and is within 45 degrees of its bed, it isn't on the underside of a ledge, and it touches no flake that lies another way.

## The rules

These are proved, for every name and any handling. A proof says nothing about a call that panics or never ends.

The proofs are about a globe and the list of names while the page holds them. **Saving them in the browser or a file, and loading each name with its own snow and tilt, are only tested.** So no proof says that a kept globe can't be lost, or that a rename happens whole or not at all. REVIEWS.md has the faults that are known.

- **There are always 4,000 flakes,** and each keeps its weight.
- **No flake is ever in a building, under the ground or outside the glass.** This is about the cell that a flake is in, and a cell is about a pixel. Which cells a building's outline takes up, and that it's painted there, are only tested.
- **No flake goes through a wall.** Open water joins its cells before and after each step, by a way that never doubles back or cuts a corner. That it goes only as far as its speed takes it is only tested.
- **A settled flake stays exactly as it is, unless it's uncovered and the current or the tilt is strong enough.** It's covered if another settled flake is directly on top of it. The proof uses the limits that are given under "What was decided". Working out the current, and which way is down, are only tested.
- **No drift floats.** Each settled flake lies on a building, the ground, the glass or another settled flake, and no two settle in one cell.
- **The same name gives the same city,** in any one version of the page. Which names count as the same is only tested, and so is that the next version gives the same cities.
- **The snow on show, or on a postcard, falls on the city of the name on the plaque.** The sky, the buildings and the base are painted from that city, and the plaque and the greeting from that name. How they look, and that the name is the one that was typed, are only tested. So is that the page leaves the snow alone when the name is retyped as one that counts as the same.
- **The shelf's list has every kept name, and none twice.** That each has its newest spelling and place, and that the page draws that list, are only tested.
- **Snow from a file or the browser keeps all the rules above, or isn't used.** That it could have settled where it lies is checked each time that it's read.
- **Snow that comes back is the snow that was kept:** the same tilt, and for each flake the same cell, weight, bed and tilt that it settled at. Writing it as JSON and reading that back are only tested, and so is that sound snow is never taken for damaged.
- **Keeping, adding, moving, removing or restoring a name never loses, repeats or reorders the others in the list.** A newly kept name goes first, and one that's already kept changes nothing. A file's names go after the others, and each is then kept, just once. Where a moved or restored globe lands, and the order among a file's names, are only tested.
- **A rename changes just that name in the list, in its place.** No other name is lost, no two become one, and the old name goes unless it counts as the same as the new. The list refuses a rename only if the old name isn't kept or the new one is another globe's. Refusing a blank name, and that a new spelling changes no flake, are only tested.
- **When a rename changes the city, the snow keeps its tilt and weights, and no flake that can stay is disturbed.** A flake that a building now covers goes to the nearest open water, and every other keeps its cell. A settled one stays settled if it still has a street, a building, the glass or a settled flake to lie on, other than under a ledge. That the result isn't damaged snow is checked each time, before anything is saved.

The main claims are in globe.stet, snow.stet, city.stet, keepsake.stet, rehousing.stet, collection.stet, scene.stet and paint/picture.stet, and rules.stet defines their terms. They're about a globe and each step that it takes. They don't say that a drifting flake ever moves or settles, what shape a drift has, or that the page steps its globe and keeps it from frame to frame. Those are left to the tests. Each move is also checked as it's made, and refused if it would end outside the water.

These are only tested.

- A twist drags the water around, and it swirls on afterward. An eddy forms behind the tallest tower in 40 cities, whichever way it swirls.
- A shake throws the heavy flakes against the flow, while the light ones go with it.
- A flake lifts as soon as a limit is passed, from a street, a roof, either wall or the crown.
- Snow settles on ledges, slides off domes and lies in the streets. It all comes to rest after each of 24 random sessions, of twelve moves each.
- Snow that falls in still water builds slopes and no cliffs, at 36 leans. A current or a later turn can still cut a drift and leave a steep face.
- Turning the globe over gathers every flake in the crown: after those sessions, in each city that the page suggests, and in quick or gentle stages from 16 leans. Righting it spreads them across the sky.
- Cities stay as they were. A thousand are pinned, with every kind of building and all their shapes, materials, tints and colors. The windows, moon, hills and river are pinned by coarse pictures of five, which leave out the top of the sky. **If a pin fails, people's kept globes would change, so don't just record it again.**
- Buildings are painted where the snow is kept out, to within half a cell, or one cell on a slope. That's tried on a seventh of the edge cells in two cities, which have every kind between them.
- A postcard matches the screen, with its tilt and drifts, and its greeting and plaque follow the name. A long greeting is clear of the globe at four tilts, whether or not it's pulled that way.
- A long name breaks only where it may, which is tried on random names with a made-up font. On real postcards, tests count the lines, the closing dots and the letters of names made of o's, and check those letters' shape and size. No test tells one letter from another.
- Each listed spelling, and random mixes of them, give the plain spelling's city. Every other character in Unicode counts as it always has, which is tried for each one, beside a letter and beside a space.
- A name of up to 256 signs, in several scripts, gives its own city from the field, the shelf and a link.
- Snow that's kept at six moments in each of eight random sessions comes back the same, and comes to rest. Kept at rest, it stays there. Eighteen kinds of damage are each refused.
- The page keeps, restores, arranges, removes, saves and adds globes as "The collection" says, with a hundred globes, a full browser and three tabs at once. Removals that are undone in any order leave the names as they were.
- The page renames globes as "Renaming" says, by keyboard, mouse and touch, with a full browser and two tabs at once. Snow that a rename loosens comes to rest and can be gathered in the crown, which is tried at six tilts.
- A double click on each button that changes the collection acts once.
- After random changes and a made-up crash, the collection is as it was at some moment, snow and all. A real Chromium is also killed just after a rename and a removal.
- Each change that writes snow is refused, in this tab and in another, and Undo still has its snow.
- Four ways for a read to fail are each told from damage, and every canvas comes back after the graphics restart, with an imitated GPU and with none.
- The gestures, keys, counts, shelf and link work, and the canvas shows the right city at the right angle.

## What was decided

The brief leaves these open.

- A name may be of any length, and all of it decides the city. A city is made up from the letters, so Paris doesn't look like Paris.
- Letters are never squeezed. They shrink to keep a name on one line, down to 12 cells on the plaque and 48 pixels in the postcard's greeting. A longer name stays at that size, on two lines of the plaque and up to four of the greeting. It breaks at a space, or within a word that's too long for a line, but never inside an accented letter or an emoji. What still doesn't fit ends in "…".
- A long greeting's lines get shorter when a tilt or a shake brings the globe near them. One that fits on a single line doesn't, so the base's corner can pass behind its end.
- A current is strong enough above 20 cells a second for the lightest flake, and 40 for the heaviest. It's measured seven cells above the flake. The glass is 472 cells across.
- A tilt is strong enough when the globe has turned 25 degrees since the flake settled, or what it lies on has tipped past 45. A slope counts as a flight of level steps. Snow that settled within 45 degrees of upside down needs a turn of only 5, since the brief has everything gather in the crown. All other snow keeps 25, and no limit for lifting is to be loosened further.
- Domes needn't shed old snow sooner. A small drift that lodges on one during a lean can stay after a gentle righting. The rule for lifting wins, and a shake clears it.
- Nothing settles in or near the crown while the globe is still turning.
- The hills and the far houses are painted on the back of the glass, so snow passes in front of them.
- The water is flat, and too coarse to scour a narrow street. So rough handling also makes it well up from the ground, and scatters the flakes. Show the currents draws only the flat flow.
- The tally counts a settled flake by what its drift lies on. "On the buildings" takes in their walls as well as their roofs.
- A globe that's kept while it's turning keeps the tilt that it had reached. A kept globe appears whole, where a fresh city rises from the ground.
- A globe with no snow, or snow that's damaged or can't be read, stands upright and bare on the shelf. On show it takes the tilt of the globe before it, as any fresh snowfall does, and choosing it again starts another. Damage is reported each time, until Keep this snow replaces it.
- Editing a kept tilt isn't damage. The snow falls, if it can't hold at that tilt.
- Undo is offered for 15 seconds, and F8 takes the keyboard to it. The globe goes back behind as many as stood ahead of it, and behind any that were kept since. If its name has been kept again, or another globe has been given it, that globe stays, and has the removed one's room. Undo also needs room for the name itself, in local storage.
- A file is added whole or not at all. Neither that nor Undo disturbs the snow on show.
- Rename is the pencil at a globe's top corner, and its field opens in front of the cabinet. A click outside counts as Cancel, and neither works once Save is under way.
- Flakes that a rename loosens are kept adrift, so they sink each time that the globe comes on show, until Keep this snow. Renaming it back doesn't put them back.
- The address follows a rename as it follows typing, with no new step for Back. A globe that takes the name that's on show doesn't disturb the snow there.
- A rename to another city needs room for a second copy of the snow, for a moment.
- Tabs take turns to change the collection. That needs https or localhost, and elsewhere two changes within a few milliseconds can lose one. There, too, a tab doesn't know of another's Undo, so in a full browser it can take that room, and snow that a closed tab left behind goes only when the room is needed.
- One globe whose snow can't be read stops the whole cabinet from being saved, and the page names it. If that never passes, Keep this snow or removing the globe gets past it.

## The code

It's all in site/src.

| Files | What they do |
|-|-|
| names, collection | Say which names are the same, and keep them in order |
| keepsake, cabinet_file | Write snow and a whole cabinet down, and read them back |
| rehousing | Carries snow to another name's city |
| city, buildings, part, terrain | Grow a skyline, and map where the water is |
| water, streamlines | Move the water, and trace its paths |
| snow, flake, drift, slopes | Hold the flakes, and move, settle and lift them |
| rules | Say when a flake may lift and where it may go, for the claims alone |
| globe, hand, census | Put those together, turn gestures into motion, and count the snow |
| paint/, scene, framing | Draw it |
| keeping | Keeps the collection in the browser, and makes each change to it |
| shelf_copy, offers | Keep snow safe from a crash, and while any tab offers Undo |
| app, stage, moves, tally, shelf, cabinet, renaming, miniature, sharing | The page. Only these and the two rows above have vars or views |

The page uses Stet's look, icons, tooltips, toasts, shortcuts, dialog, sortable and the file button from uploads. It leaves out storage.records, and only reads its slot, since both go on showing a change that there was no room to save. It leaves out extra/gestures, which pans and zooms but has no turning, and turning is half of what a drag does here. It also leaves out unicode/wrapping, which can't break a long word.
