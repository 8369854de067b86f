# City in a Snow Globe

Type any name, and get a snow globe with a skyline grown from it. Its water keeps swirling after you let go, leaves eddies behind the towers, and lays 4,000 flakes on the ledges and in the streets.

| To | Do this | Key |
|-|-|-|
| Shake it | Drag the glass to and fro, tap it, or press Shake | S |
| Twist it | Drag around the rim, or press Twist | T |
| Tilt it | Let go of the rim partway, and it stays there | ← → |
| Make a blizzard | Turn it over, wait for the snow to gather in the crown, and set it upright | U |
| See the eddies | Switch on Show the currents | C |

You can keep globes on a shelf in your browser, save a postcard of one, or copy a link to it.

It's written in Stet, whose pages are experimental. It has only been tried in Chromium, without a GPU. There, a full blizzard ran at about 20 to 40 frames a second, and most of that time went on painting.

    stet run --watch    # serves it at http://127.0.0.1:8080
    stet test           # needs Node 22.15 or later, and Chromium
    stet prove
    stet release        # writes the site to site/dist

## The rules

These are proved, for every name and any handling. A proof says nothing about a call that panics or never ends.

- **There are always 4,000 flakes.**
- **No flake is ever in a building, under the ground or outside the glass.** Every move is checked, and refused if it would break this. It's about the cell that a flake is in after each step, and a cell is about a pixel. That a fast flake can't jump a thin wall within a step is only tested.
- **A settled flake stays exactly as it is, unless it's uncovered and the current or the tilt is strong enough.** It's covered if another settled flake is directly on top of it. Measuring the current and the tilt, and their limits below, are only tested.
- **No drift floats.** Each settled flake lies on a building, the ground, the glass or another settled flake, and no two settle in one cell.
- **The same name gives the same city.** Which names count as the same is only tested. A test also pins one city, to catch a change to the code that would give people different ones.

The claims are in globe.stet, snow.stet, terrain.stet and city.stet.

These are only tested.

- A twist drags the water around, it swirls on afterward, and an eddy forms behind a tower.
- A shake throws the heavy flakes against the flow, while the light ones go with it.
- Snow settles on ledges, slides off domes and lies in the streets, and it all comes to rest.
- Upside down, every flake gathers in the crown, and righting the globe spreads them across the sky.
- The gestures, keys, counts, shelf and link work, and the canvas shows the right city at the right angle. The tests check a postcard's name and size, but not its picture.

## What was decided

The brief leaves these open.

- Names are the same if they differ only in capitals, in extra spaces, or in how an accent was typed. A blank name is Nowhere. A city is made up from the letters, so Paris doesn't look like Paris.
- A current is strong enough above 20 cells a second for the lightest flake, and 40 for the heaviest. The glass is 472 cells across.
- A tilt is strong enough when the globe has turned 25 degrees since the flake settled, or what it lies on has tipped past 45.
- The hills and the far houses are painted on the back of the glass, so snow passes in front of them.
- The water is flat, and too coarse to scour a narrow street. So rough handling also makes it well up from the ground, and scatters the flakes. Show the currents draws only the flat flow.
- A shelf holds names, so a globe that's taken down starts with a fresh snowfall.

## The code

It's all in site/src.

| Files | What they do |
|-|-|
| city, buildings, part, terrain | Grow a skyline, and map where the water is |
| water, streamlines | Move the water, and trace its paths |
| snow, flake, drift, slopes | Hold the flakes, and move, settle and lift them |
| globe, hand, census | Put those together, turn gestures into motion, and count the snow |
| paint/, scene, framing | Draw it |
| app, stage, moves, tally, shelf, sharing | The page, and the only files with vars or views |

The page uses Stet's look, icons, tooltips, toasts and shortcuts. It leaves out extra/gestures, which pans and zooms but has no turning, and turning is half of what a drag does here.
