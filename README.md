# City in a Snow Globe

This page is a snow globe to play with and collect. You type any name, and a skyline grows from it. When you shake or twist the glass, the water keeps swirling, leaves eddies behind the towers, and lays 4,000 flakes on the ledges and in the streets.

You can keep globes with their snow in your browser, arrange and rename them in a cabinet, and take that cabinet to another browser. You can also save a postcard of a globe, or copy a link to it.

## Running it

The page is written in Stet, whose pages are experimental. You need Stet and Node 22.15 or later, and the tests also need Chromium. Run these commands from the project's top folder.

    stet run            # serves the page, and with --watch follows your edits
    stet test           # runs the tests, which takes about a quarter of an hour
    stet test --scripts # also kills a real Chromium, and breaks its storage and graphics
    stet prove          # proves the claims
    stet release        # writes the site to site/dist

One script has to wait for a real storage quota, so you run it by hand, with `stet build` and then `SITE=site/tmp/site slow/quota.mjs`.

## Your first blizzard

1. Run `stet run`, and open http://127.0.0.1:8080 in your browser.
2. Replace the name in the field with `Prague`. Its city rises from the ground.
3. Press **Turn over**, and wait for the snow to gather in the crown, which is the top of the glass. After about half a minute, the tally shows 4,000 flakes on the glass.
4. Press **Set upright**. All the snow falls at once, in a blizzard.
5. Press **Keep this globe** while it's falling. Prague now stands on your shelf.
6. Reload the page. Prague is still there, and its snow falls again from where it was when you kept it.

These are all the ways to handle a globe.

| To | Do this | Key |
|-|-|-|
| Shake it | Drag the glass to and fro, tap it, or press Shake | S |
| Twist it | Drag around the rim, or press Twist | T |
| Tilt it | Let go of the rim partway, and it stays there | ← → |
| Turn it over, or back | Press Turn over or Set upright | U |
| See the eddies | Switch on Show the currents | C |

## What is proved

These hold for every name and any handling, though a proof says nothing about a call that panics or never ends. The proofs are about a globe and the list of names while the page holds them. **Saving them in the browser or a file, and loading each name with its own snow and tilt, are only tested.** So no proof says that a kept globe can't be lost, or that a rename happens whole or not at all.

- **There are always 4,000 flakes,** and each keeps its weight.
- **No flake is ever in a building, under the ground or outside the glass.** This is about the cell that a flake is in, and a cell is about a pixel. Which cells a building's outline takes up, and that it's painted there, are only tested.
- **No flake goes through a wall.** Open water joins its cells before and after each step, by a way that never doubles back or cuts a corner. Each move is also checked as it's made, and refused if it would end outside the water. That a flake goes only as far as its speed takes it is only tested.
- **A settled flake stays exactly as it is, unless it's uncovered and the current or the tilt is strong enough,** by the limits under "The snow". It's covered if another settled flake is directly on top of it. Working out the current, and which way is down, are only tested.
- **No drift floats.** Each settled flake lies on a building, the ground, the glass or a settled flake that lies the same way, and no two settle in one cell.
- **The same name gives the same city,** in any one version of the page. Which names count as the same is only tested, and so is that the next version gives the same cities.
- **The snow on show, or on a postcard, falls on the city of the name on the plaque.** The sky, the buildings and the base are painted from that city, and the plaque and the greeting from that name. How they look, and that the name is the one that was typed, are only tested. So is that retyping the same name leaves the snow alone.
- **The shelf's list has every kept name, and none twice.** That each has its newest spelling and place, and that the page draws that list, are only tested.
- **Snow from a file or the browser keeps all the rules above, or isn't used.** That it could have settled where it lies is checked each time that it's read.
- **Snow that comes back is the snow that was kept.** It has the same tilt, and each flake has the same cell, weight, bed and tilt that it settled at. Writing it as JSON and reading that back are only tested, and so is that sound snow is never taken for damaged.
- **Keeping, adding, moving, removing or restoring a name never loses, repeats or reorders the others in the list.** A newly kept name goes first, and one that's already kept changes nothing. A file's names go after the others, and each is then kept, just once. Where a moved or restored globe lands, and the order among a file's names, are only tested.
- **A rename changes just that name in the list, in its place.** No other name is lost, no two become one, and every spelling of the old name goes unless it counts as the same as the new. The list refuses a rename only if the old name isn't kept or the new one is another globe's. Refusing a blank name, and that a new spelling changes no flake, are only tested.
- **When a rename changes the city, the snow keeps its tilt and weights, and no flake that can stay is disturbed.** A flake that a building now covers goes adrift in the nearest open water, counted in steps across and down, and every other keeps its cell. A settled one stays settled if it still has a street, a building, the glass or a settled flake to lie on, other than under a ledge. That the result isn't damaged snow is checked each time, before anything is saved.

The main claims are in globe.stet, snow.stet, city.stet, keepsake.stet, rehousing.stet, collection.stet, scene.stet and paint/picture.stet, and rules.stet defines their terms. They don't say that a drifting flake ever moves or settles, what shape a drift has, or that the page steps its globe and keeps it from frame to frame.

## What is only tested

These tests are of the water and the snow.

- A twist drags the water around, and it swirls on afterward. An eddy forms behind the tallest tower in 40 cities, whichever way it swirls.
- A shake throws the heavy flakes against the flow, while the light ones go with it.
- A flake lifts as soon as a limit is passed, from a street, a roof, either wall or the crown.
- Snow settles on ledges, slides off domes and lies in the streets. It all comes to rest after each of 24 random sessions, of twelve moves each.
- Snow that falls in still water builds slopes and no cliffs, at 36 leans. A current or a later turn can still cut a drift and leave a steep face.
- Turning the globe over gathers every flake in the crown: after those sessions, in each city that the page suggests, and in quick or gentle stages from 16 leans. Righting it spreads them across the sky.

These are of names and pictures.

- A thousand cities are pinned, with every kind of building and all their shapes, materials, tints and colors. The windows, moon, hills and river are pinned by coarse pictures of five, which leave out the top of the sky. **If a pin fails, people's kept globes would change, so don't just record it again.**
- Each spelling under "Names", and random mixes of them, give the plain spelling's city. Every other character in Unicode is tried too, beside a letter and beside a space. A name of up to 256 signs, in several scripts, gives its own city from the field, the shelf and a link.
- Buildings are painted where the snow is kept out, to within half a cell, or one cell on a slope. That's tried on a seventh of the edge cells in two cities, which have every kind between them.
- A postcard matches the screen, with its tilt and drifts, and its greeting and plaque follow the name. A long greeting is clear of the globe at four tilts, whether or not it's pulled that way.
- A long name breaks only where it may, which is tried on random names with a made-up font. On real postcards, tests count the lines, the closing dots and the letters of names made of o's, and check those letters' shape and size. No test tells one letter from another.
- The gestures, keys, counts, shelf and link work, and the canvas shows the right city at the right angle. Every canvas comes back after the graphics restart, with an imitated GPU and with none.

These are of the collection.

- The page keeps, restores, arranges, removes, saves and adds globes by the rules below, with a hundred globes, a full browser and three tabs at once. Changes that one tab asks for at once are made in order, and a double click on each button that makes one acts once.
- Snow that's kept at six moments in each of eight random sessions comes back the same, and comes to rest. Kept at rest, it stays there.
- Eighteen kinds of damage are each refused, and four ways for a read to fail are each told from damage.
- Removals that are undone in any order leave the names as they were. Undo still has its snow after each kind of change has been refused, in its own tab and in another.
- The page renames globes by keyboard, mouse and touch, with a full browser and two tabs at once. Snow that a rename loosens comes to rest and can be gathered in the crown, which is tried at six tilts.
- After random changes and a made-up crash, the collection is as it was at some moment, snow and all. A real Chromium is also killed just after a rename and a removal.

## Known limits

- **Undo can put a globe in the wrong place, if a name that was removed earlier has come back.** From Lima, Oslo, Kyoto, Riga, remove Riga and dismiss its Undo. Then remove Oslo, keep Riga again and press Undo, and Oslo lands ahead of Lima. A name that comes back from a file or by a rename can do the same.
- **An open Rename field can rename a different globe,** if another tab has meanwhile given that name to one.
- **Add from a file all but stops while its tab is hidden,** and nothing says so. It finishes when you come back.
- **Save a postcard is ignored while an earlier postcard is still being made,** and nothing is said. That can take seven seconds while snow is falling.
- **A very large file that isn't a cabinet gets no refusal.** At 600 MB, the page freezes for a few seconds and the console has an uncaught error, but nothing that's kept changes.
- **No postcard is saved for a very long name,** such as one of 226 Latin letters, since the file's name holds all of it.
- **A browser that blocks site data is said to have "no room",** though making room won't help.
- **`/index.html` says "There's nothing at this address",** so a host has to serve the page at `/`.
- **On plain http, tabs can't take turns,** since that needs https or localhost. Two changes within a few milliseconds can lose one, and two renames can lose a globe's snow too. A tab there doesn't know of another's Undo, so in a full browser it can take that room. Snow that a closed tab left behind goes only when the room is needed.
- **The page has only been tried in Chromium, without a GPU.** There, a blizzard runs at 20 to 40 frames a second. A file of 100 globes is 13 MB, and takes about four seconds to add and three to save.

## The rules

These rules add to the brief in SPEC.md, and to those that are proved above.

### The snow

- A current is strong enough to lift a flake above 20 cells a second for the lightest, and 40 for the heaviest. It's measured seven cells above the flake. The glass is 472 cells across.
- A tilt is strong enough when the globe has turned 25 degrees since the flake settled, or what it lies on has tipped past 45. A slope counts as a flight of level steps. Snow that settled within 45 degrees of upside down needs a turn of only 5, since the brief has everything gather in the crown. No limit for lifting is to be loosened further.
- Those limits hold on domes too. So a small drift that lodges on one during a lean can stay after a gentle righting, until a shake clears it.
- Nothing settles in or near the crown while the globe is still turning.
- The water is flat, and too coarse to scour a narrow street. So rough handling also makes it well up from the ground, and scatters the flakes. Show the currents draws only the flat flow.
- The tally counts a settled flake by what its drift lies on. "On the buildings" takes in their walls as well as their roofs.

### The picture

- The hills and the far houses are painted on the back of the glass, so snow passes in front of them.
- Letters are never squeezed. They shrink to keep a name on one line, down to 12 cells on the plaque and 48 pixels in the postcard's greeting. A longer name stays at that size, on two lines of the plaque and up to four of the greeting. It breaks at a space, or within a word that's too long for a line, but never inside an accented letter or an emoji. What still doesn't fit ends in "…".
- A long greeting's lines get shorter when a tilt or a shake brings the globe near them. One that fits on a single line doesn't, so the base's corner can pass behind its end.
- If the browser restarts its graphics, every globe is drawn again unasked, with no flake disturbed.

### Keeping a globe

- **Keep this globe keeps the moment.** That's the tilt that the globe has reached, each flake's cell and weight, and for a settled flake, how it lies and the tilt that it settled at. Currents aren't kept, so drifting flakes sink on through still water.
- **A double click or tap on Keep this globe or Remove this globe acts once.** After any press of that button, by a key too, it ignores that globe for three quarters of a second.
- **A kept name has its snow and tilt at once,** whether it comes from the shelf, the field, a link or a reload. It appears whole, with no turn or jolt. Any other name gets a fresh snowfall, in which its city rises from the ground, at the tilt of the globe before it. A link carries only the name.
- **Playing never changes what's kept.** Keep this snow replaces a globe's snow and tilt, and leaves its place and spelling. Choosing the globe that's on show puts its kept snow back.
- **The cabinet and the shelf have one order,** and show each globe's name, snow and tilt. They hold at least 100 globes. In the cabinet, a globe can be chosen, moved, renamed or removed, by mouse, touch or keyboard.
- **Tabs share one collection, and take turns to change it.** A change in one tab never disturbs what another has on show. Undo and adding a file don't disturb the snow on show in any tab.

### Snow that's missing, damaged or unread

A globe with any of these keeps its name and place, and stands upright and bare on the shelf. It gets a fresh snowfall each time that it's chosen, and the other globes are unaffected.

- **Snow is missing** if none was kept, as on a shelf from before the page kept snow. Keep this snow gives that globe some.
- **Damaged snow isn't used at all,** whether it's in a file or in the browser. The page says so each time, until Keep this snow replaces it. It stays damaged through a rename, even if it would fit the new city. "The cabinet file" says what counts as damage.
- **Snow that the browser won't read just now is unread, and is never called damaged.** The page says that it couldn't read it, and tries again when the globe is next chosen or comes into view. Meanwhile Save the cabinet refuses, names that globe and downloads nothing. If that never passes, Keep this snow or removing the globe gets past it.

### Removing and Undo

- **Every removal offers Undo for 15 seconds,** and F8 takes the keyboard to it.
- **Undo brings back the globe's snow and place.** It goes behind as many globes as stood ahead of it, however they've been renamed, and behind any that were kept since.
- **If its name has been kept again, or another globe has been given it,** that globe stays, and has the removed one's room.
- **Otherwise no change in any tab takes a globe's room while its Undo is on offer.** Its snow goes when the offer does. If the tab closes first, it goes ten seconds into a later visit, or sooner if the room is needed.

### Renaming

- **Rename is the pencil at a globe's top corner.** It opens a field in front of the cabinet, with the present name ready to type over. Enter or Save confirms. Escape, Cancel or a click outside changes nothing and leaves the cabinet open, but none of them works once Save is under way.
- **Any name will do, and is spelled as a typed name is.** The globe then has that name's city and plaque in the cabinet, on the shelf and in a saved file.
- **A new spelling changes no flake.** In another city, the flakes that can't stay settled are kept adrift, so they sink each time that the globe comes on show, until Keep this snow. Renaming it back doesn't put them back.
- **A blank name is refused, and so is one that counts as the same as another kept globe's.** The page says why, and leaves the field open. It does the same if there's no room, if the globe's snow is unread, or if another tab has taken the globe away.
- **A rename happens whole or not at all, and changes no other globe.**
- **If the globe is on show in this tab, the name field, the plaque and the address follow it,** with no new step for Back. A new spelling leaves the snow on show alone, and any other name comes on show with what's kept. A globe that takes the name that's on show doesn't disturb the snow there.

### A full browser, and a crash

- **If the browser has no room for a change, the page says so, and nothing changes.** A rename to another city needs room for a second copy of the snow, for a moment. Undo needs room for the name itself, in local storage.
- **A crash may lose the last minute's changes, but a globe that comes back has its snow.** A full browser is the exception. There, a removed or renamed globe's old snow is deleted with no such safeguard, and a crash within that minute can bring the globe back without it.

The names are in local storage under `shelf`. Each globe's snow is a file of its own in IndexedDB, under `snow/` and its name's key. A crash can set local storage back, so the names are also copied to the file `shelf.copy`, at the moments that safekeeping.stet gives. Local storage has that copy's number under the same key, and names that are older than the copy are replaced by it.

### The cabinet file

**Save the cabinet** downloads one file. **Add from a file** puts that file's globes after those that are there, in the file's order, and adds it whole or not at all. It skips a name that counts as the same as a kept one, or as an earlier one in the file, and says how many it added and skipped. A file that isn't a cabinet, or is cut short, is refused and changes nothing.

The file is JSON in UTF-8, with the globes in their order. A globe whose snow is missing has no `snow`, and one whose snow is damaged has `"snow": "damaged"`.

    {"snow_globe_cabinet":1,"globes":[
    {"name":"Prague","snow":
    {"tilt":3.141592653589793,"rests":[{"bed":"north","down":[0,-1]}],"flakes":[[240,5,0.25,0],[118,200,0.75,null],…]}
    },
    {"name":"Lima"}
    ]}

- `tilt` is in radians, clockwise from upright. It counts whole turns, up to a billion radians either way. Editing it isn't damage, and the snow falls if it can't hold at the new tilt.
- A flake is `[column, row, weight, rest]`. The middle of the glass is column 240 and row 240, rows count toward the streets, and the ground starts at row 366. A weight is from 0 to 1. `rest` is null for a drifting flake, and otherwise a place in `rests`, counted from 0.
- A rest's `bed` is the side that the flake lies on: `north` (toward the crown), `east`, `south` or `west`. Its `down` is the way that gravity pointed when it settled, which is the sine and cosine of the tilt then.
- Any layout is read. The page gives each globe's snow a line to itself, and if that line is garbled so badly that it isn't JSON, only that snow is lost. Any other fault in the JSON, or a globe with no name, gets the file refused.

The browser holds each globe's snow in the same form. Snow is damaged if it lacks that form, or breaks one of these rules in its name's city.

- It has 4,000 flakes in open water, and keeps the rule that no drift floats.
- Each settled flake could have settled there. So its `down` has a length of 1 and is within 45 degrees of its bed, it isn't on the underside of a ledge, and it touches no flake that lies another way.

### Names

A name may be of any length, and all of it decides the city. A city is made up from the letters, so Paris doesn't look like Paris. Retyping a name as one that counts as the same leaves the snow alone.

Names are the same if they differ only in capitals, in extra spaces, in how an accent was typed, or in these ways. The list is closed, so other accents, punctuation and letters count.

- Every Unicode white space is an ordinary space.
- U+2018, U+2019, U+02BB and U+02BC are the straight apostrophe. U+201C and U+201D are the straight double quote.
- İ, I, ı and i are one letter. So is I or i followed by a combining dot above, even if a mark below it was typed between them.
- These invisible characters count for nothing, wherever they stand: U+00AD, U+200B to U+200F, U+202A to U+202E, U+2060, U+2066 to U+2069, U+FE0E, U+FE0F and U+FEFF. A name of only these and spaces is blank, and a blank name shows Nowhere.

Each gets the city of its plain spelling, which has ordinary spaces, straight marks, i and nothing invisible. The single letter ŉ (U+0149) isn't listed, so it has a city of its own, though its capitals, ʼN, count as 'n.

The plaque, shelf and postcard show the collector's own spelling, with one ordinary space between words. Invisible characters stay in a word, and go if they stand alone between spaces. A shelf that holds several spellings of one name shows it once, with the place and spelling of the newest, and removing it removes them all.

## The code

The code is in site/src, with its tests beside it. These files have no vars or views.

| Files | What they do |
|-|-|
| city, buildings, part, terrain | Grow a skyline, and map where the water is |
| water, streamlines | Move the water, and trace its paths |
| snow, flake, drift, slopes | Hold the flakes, and move, settle and lift them |
| rules | Says when a flake may lift and where it may go, for the claims alone |
| globe, hand, census | Put those together, turn gestures into motion, and count the snow |
| paint/, scene, framing | Draw it |
| grid, vector, dice | Supply cells, geometry and seeded chance |
| names, collection | Say which names are the same, and keep them in order |
| undo_places | Remembers where Undo puts a globe |
| keepsake, cabinet_file | Write snow and a whole cabinet down, and read them back |
| kept_snow | Says whether kept snow is missing, unread, damaged or sound |
| rehousing | Carries snow to another name's city |

These show the page, and keep the collection in the browser.

| Files | What they do |
|-|-|
| app, stage, moves, tally, shelf, cabinet, renaming, miniature, sharing | Show the page |
| keeping | Opens the collection, and takes down, keeps, moves and renames a globe |
| undo | Removes a globe, and brings it back |
| transfer | Saves the cabinet as a file, and adds globes from one |
| messages | Words what those say |
| errands, turns | Run each change in its turn, among all the tabs |
| safekeeping | Makes a change's writes in the order that keeps snow safe, and explains that order |
| kept_names, snow_files | Read and write the names and the snow |
| shelf_copy, offers | Copy the shelf against a crash, and know whose Undo any tab is offering |

The page tests share helpers.tests, and sessions.tests runs a globe without a page. The scripts in test/ drive a real Chromium.

The page uses Stet's look, icons, tooltips, toasts, shortcuts, dialog, sortable and the file button from uploads. It leaves out storage.records, and only reads its slot, since both go on showing a change that there was no room to save. It leaves out extra/gestures, which pans and zooms but has no turning, and turning is half of what a drag does here. It also leaves out unicode/wrapping, which can't break a long word.
