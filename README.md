# After the Road Crew Left

A mosaic of a fern gully, in which sounds are ribbons of tile. A road crew works through one autumn and leaves. A lyrebird rehearses their machines at dawn, now and then swapping a tile for one from the creek or the rain, and young birds learn his version. Thirty years on, the road is moss, and the jackhammer is green with one orange square left in it. A visitor can whistle a tune, which the birds hand down too.

It's written in Stet, whose pages are experimental. It has only been tried in Chromium.

## Using it

- **Watch.** Thirty years take about ten minutes, and the story goes on after that. **Hurry** is four times as fast, and the slider skips forward or back.
- **Touch any song** to see its ancestors stacked beneath it, with who sang each and what changed. The story waits until you touch the wall again or press Escape. Tab and Enter reach the songs too. A touch on or next to a flying tile opens its song, and a borrowed tile opens the creek or the rain. A song's resting place comes first, then the nearer flying tile, counted in whole tiles, and then the later song.
- **Sound** lets you hear the ribbons. In a hurry they keep their tempo, and a machine's, a bird's or the visitor's song stays silent if it begins while another is being heard. The creek and the rain always sound. In a stack, **Hear it change** plays the ancestors that are showing, from the machine or the whistle up.
- **A double press** on **Cancel**, **Whistle it**, **Take it back** or **Back to the gully** does just what one press does, if the two are in one place and up to 400 ms apart. So does one on the wall, when it closes a stack. For half a second the page ignores presses within 24 pixels of the first, or Enter and Space if the first was a key. Every quick press on a beat counts.

Each visit tells a different story, unless the address has a seed, such as `?seed=7`. A seed that's there but can't be read, even an empty one, gets a story by chance, with the address's whistle. The line under the caption then says so, in place of any swap, on the day that the page opens at and on the next. The address is left as it is, until whistling or taking it back writes a good one and ends the notice.

On a phone the wall slides sideways, and each day it slides by itself to that day's songs and singers. If your device asks for less motion, the page opens paused.

    stet run --watch     # serves the page, and needs Node 22.15 or later
    stet test --scripts  # needs Chromium, and Python 3.10 or later
    stet prove
    stet release         # writes the site to site/dist

## A young bird's first day

- Once the bird on the mound has finished, the newcomer tries the reversing truck, once. He copies it as it was last sung on the mound, and never swaps a tile. It's a song like any other, and rests where his first song of the day always does.
- As it begins, the caption changes from "has come to listen" to "tries the reversing truck", until the day ends. The whistle's two captions take the place of both.
- From his second day on he learns from his elder, so nobody ever copies a first try. He leaves the whistle until then, and a visitor's whistle is still the last sound of its day.
- **A bird who comes in summer only listens.** The truck isn't sung in summer, and a bird sings only what he has heard. That's every second bird: Myrtle, Sassafras, Banksia and so on. Bracken, in year 7, is the first to have a try.

## Whistling

- **Whistle** opens twelve beats, which hold the story's whistle, or else rests. The story waits, and the wall shows the tune as it's made. A press steps a beat through low, middle, high and rest, and the three notes are violets. **Hear it** plays the tune, and **Cancel** or Escape changes nothing.
- In high contrast (forced colors), a note stands on a bar, which is taller for a higher note, and a rest has a dashed edge and no bar.
- **Whistle it** needs three notes, and a day no later than 999, which is in year 996. The whistle becomes the last sound of the day that's showing, and the story plays on from there, or shows that noon if it's paused. The slider then reaches thirty years past it.
- At every later dawn the bird on the mound sings it once, after his machines, and the very first copy is exact. A young bird copies that morning's version after his own machines, except on his first day.
- Now and then a retelling takes a tile from the creek or the rain, and violet goes first. On the mound, over half of the violet is left five years on, and exactly one tile thirty years on, which is never lost.
- A story has one whistle at most. A new one replaces the old as if that had never been, and **Take it back** removes it. Either way the old one is gone, unless its address was saved. Neither changes any other song, swap or rain.
- Whistling puts the seed and the whistle in the address, as in `?seed=7&whistle=5-103200312010`. That's the day, counted from 0, and then the beats, with 0 for a rest and 1 to 3 for low to high. Such an address opens at noon of that day. If the whistle is malformed or breaks these rules, the page opens without one, and says so.

Each bird has a wing color that's plainly unlike his teacher's, and keeps it from log to mound.

## Its rules

The page keeps a record of every sound in the gully, and draws from that. These rules are proved of the record, whatever the seed and the whistle, and however long the story runs. That the wall, the words and the sound follow the record is only tested.

- **A bird sings only what he has heard.** He copies an earlier song, from a day when he was in the gully. A swapped tile comes from the creek or the rain on such a day. So only the first bird ever copies a machine itself, and no song takes a tile from another machine or from the whistle.
- **Each retelling changes at most one tile** of the song that it copies.
- **The original rhythm always survives.** Every song has its rests just where the machine or the visitor had them.
- **A song keeps at least one of its machine's tiles,** and a whistle at least one violet.
- **Machines sound only in the first autumn.**
- **The visitor whistles once at most.** Every bird's whistle comes from that tune, and is sung on a later day.
- **Violet wears away in time.** Whoever sings the whistle, it keeps over half of its violet tiles for five years, and has exactly one from thirty years on. That it's sung at every dawn is only tested.
- **A first try is an exact copy, and a bird has one at most.** It copies the last reversing truck that was sung on the mound before it, that same morning. Every young bird has one unless he comes in summer, and nobody ever copies one. That it waits until the bird on the mound has finished is only tested.
- **No honest song is refused.** The record takes any copy or swap that keeps these rules and comes in order, and it never has to refuse one of the story's.
- **Playing on never rewrites the past.** Only whistling, or taking it back, tells the story again, and then nothing is left of the old whistle. That the other songs come out as before is only tested.
- **A day's ribbons are just the songs that were recorded on that day.**

**A stack skips no ancestor.** It's proved that its rows run from the song back to the machine or the whistle, each straight beneath the last. A row stands for the times running that one bird sang the same tiles, and differs from the row beneath by one tile at most. In a long stack, each row is either on the page or counted in a fold, such as "22 earlier versions…". It's only tested that turning the pages reaches every row, and that the labels give the right names, years and counts.

**Tiles stay put.** It's proved that no two tiles overlap, and that recoloring changes the picture only inside tiles that were given a new color. It's also proved to leave every tile in its color, with no trace of earlier pictures, so long as the page remembers rightly which colors were showing. The compiler lets nothing edit a wall once it's laid, and no file but `canvas.stet` draw on a canvas. That the page lays just one wall, and shows it with nothing added, is only tested:

- `test/recoloring.py` opens the built page in four windows, and looks at fourteen moments in all, which include night, mist, rain, a stack and a tune being made. The canvas may only be handed a whole image, and each of its 2.3 million pixels has to show its own tile's one color. A screenshot has to match that of the same canvas with no styles, so nothing may cover, blur, tint or move it. Styles may animate only words and controls.
- `styles.tests` reads both style sheets. A rule that names the canvas, the wall or a layer over it may only size and place it, whichever window it's for.
- `canvas.tests` checks that the colors are the right ones after many recolorings, on a lattice of some 4,000 pixels.

The check stops there. It misses a mark that's made only at some other moment, and a style for some other window that reaches the wall by another name, or from a third sheet. The screenshots leave out the frame's edge and corners, and the words of a stack's labels, and are taken with no tooltip or focus ring on the wall. To allow for Chromium's rounding, they let up to 2% of the wall differ by up to 16 levels in 255.

None of the proofs shows that the page never stops with an error. Indexes and sums that aren't proved safe are checked as it runs.

These are only tested:

- By year 30 the jackhammer has exactly one orange square, and at least ten green ones.
- A whistle changes no other song, swap or rain, and moves no other ribbon.
- A first try changes no other song, swap or rain. Leaving out first tries, three seeds, and four addresses with a whistle, are pinned to the first 200 days that they told before there were any.
- A first try comes after all of the elder's songs and before a visitor's whistle, and the caption changes as it begins.
- The same seed and whistle tell the same story, whether it's from the address or after other whistles.
- Each bird sings the whistle once a day, after his machines. The first copy is exact, and violet is the first to be swapped.
- The beats, their buttons and the address do what "Whistling" says, and a whistle that breaks its rules isn't read.
- An address tells the story of its seed, or the page says that its seed, its whistle or both couldn't be read.
- A bird's wing is plainly unlike his teacher's, and the same on both perches.
- The bird on the mound sings at every dawn that's shown, and most in winter. A young bird copies him.
- A bird is wholly on the wall at every beat that he sings, copies or borrows from.
- No song is seen to start before the ones that it copies have finished, and a bird's song sets out from his beak.
- Every pixel belongs to a tile, and each beat of a song comes to rest on exactly one.
- The wall shows the recorded songs, tile for tile. Stacks are compared with a plain model for many seeds. For one seed, page tests read ribbons and short, long and folded stacks back from the canvas.
- Any two kinds of tile differ in color and in sound. The creek's tiles ripple while the story plays, and a song's other tiles hold still.
- Mist, moonlight, rain, moss, the crew and the shaking tail all show in the picture.
- Touching a song, at rest or in flight, opens its own ancestors. The labels, the counts and the controls do what they say.
- The wall keeps its size and its place on the page as the words change, and as a stack or the beats open. A narrow screen still slides to the day's songs, and a short one scrolls to a stack or the beats. From 1024x600 up, with ordinary text, the wall, the words and the controls show together without scrolling. `test/layout.py` tries some 300 windows, with scrollbars that take up room.
- From 360 pixels wide, with a default font of up to 24 pixels, the words are whole and clear of the controls, also under a stack or the beats. The page may scroll there.
- In a small window, a touched song comes into view with as many ancestors as fit, and stays there when a phone is turned.
- A phone on its side shows the wall's full height, the words and the controls together, with a stack open or not. That's any window from 608 pixels wide, and from 336 to 480 high. A shorter one scrolls.
- From 360 pixels wide, each bird's song comes to rest wholly on the screen, with his head in sight, and is at least 24 pixels high to touch. The slider lands on the day's last song and its singer.
- From 360 pixels wide, a stack's labels are whole through year 30, in type of at least 10 pixels, and clear of its tiles.
- From 360 pixels wide and 336 high, the tune's tiles, the beats and their buttons show together, and each beat is at least 24 pixels square. On the fullest day, no two of the twelve ribbons or their buttons overlap.
- The second half of a double press that closes the beats or a stack does nothing, by finger, mouse or key.
- With forced colors, a rest and each of the three notes have their own shape, the slider shows its track, and **Hurry** and **Sound** are filled in when they're on. `test/contrast.py` compares pictures of them with the colors left out.
- In a hurry, songs are heard one at a time, and at the ordinary pace all of them are.
- Each tile sounds on its own beat, and rests are silent. Nobody has judged the sound by ear.

## What the brief left open

- The page shows five days of the first year. After that it shows one day a year, each a season later than the last.
- The crew has a chainsaw too, in crimson.
- A young bird spends four years on the log, and then six on the mound. Being in the gully on a day counts as hearing all of that day's sounds, so birds come and go in the night, when nothing sounds.
- In a stack, one bird's unchanged retellings share a row, which says how many there were if the screen has room. A line of more than 26 rows is folded into pages, each of which ends at the machine or the whistle.
- Green tiles hold still in a stack, since still rows are easier to compare.
- Years past a whistle are counted by the date, so one from any day of year 1 is thirty years old in year 31. Its violet wears away evenly, and is down to one tile by 25 years on. After that, its other tiles are still swapped now and then.
- While a tune is being made, the gully is dimmed and its songs can't be touched. **Take it back** shows only if there's a whistle, and lands at that day's noon.
- Past day 999, **Whistle** still opens the beats, so that a whistle can be taken back. Its tooltip and the line under the beats say why it's too late for a new one.
- Whistling, or taking it back, drops anything else that was in the address. An address with a whistle and no seed gets a story by chance. One whose whistle can't be read is left as it is, and the page says so during the crew's two days.
- The whistle's two captions take the place of those days' usual ones, but still tell of a handover on the day after.
- The words are beside the controls from 1280x800 up, and above them in a smaller window. Up to 960 pixels wide or 480 high, the page always has a scrollbar, so that one can't come and go.
- Wings go chestnut, blue, gold, wine, teal and ivory, and then round again. On an upright phone they're mostly off the screen until the wall is slid.
- At 360 pixels wide a label has 117 pixels, and the longest through year 30 takes 108 in a font as wide as Arial. By their widths, all of them fit through year 120. After that, one such as "Sassafras 3, years 124–126" loses a letter or two until the wall is slid.

## The code

| In site/src | |
|-|-|
| `rules/` | Songs, birds, the whistle and its code, the chronicle of all that has sounded, and the story that fills it. Start with `chronicle.stet`. |
| `mosaic/` | How tiles are shaped, cut, set and recolored. |
| `scene/` | Where the gully's tiles lie, and what color each is at a given moment. |
| `audio/` | The sound of each tile. |
| The rest | The page's state in `player.stet`, its words and its views. |

The page uses Stet's look, icons and tooltips. It leaves out widgets/dialog, since the ancestors and the tune belong on the wall's own tiles, and the beats mustn't cover them. It leaves out widgets/toasts, since on a phone a toast would cover the wall or the controls, and the line under the caption is free to say that an address couldn't be read. It leaves out extra/zoomable, since a phone needs only to slide one way, at a size where songs can be touched. Escape is its only shortcut, which is too little for widgets/shortcuts.
