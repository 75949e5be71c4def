# After the Road Crew Left

This web page shows how a sound outlives the thing that made it. It's a wall of mosaic that pictures a fern gully, in which each sound is a ribbon of tiles. A road crew works through one autumn and leaves. A lyrebird rehearses their machines at dawn, now and then swapping a tile for one from the creek or the rain, and young birds learn his version. Thirty years on, the road is moss and the jackhammer is green. A visitor can whistle a tune, which the birds hand down too.

It's written in Stet, whose pages are experimental, and has only been tried in Chromium.

## Running it

With Stet and Node 22.15 or later, run this in the project's folder:

    stet run --watch

Open <http://127.0.0.1:8080/?seed=7>. It's "Autumn, year 1", the jackhammer's orange ribbon hangs over the road, and the caption says "A road crew has come to the gully. Wattle the lyrebird listens."

Press **Pause**, and drag the slider to its end, which is year 30. Touch the long green ribbon with one orange square, in front of the bird's beak. Its ancestors unroll beneath it, and it's said to be "53 retellings, 6 birds and 15 swaps away from the machine."

These commands check the page and release it:

    stet prove
    stet test --scripts  # needs Chromium, and Python 3.10 or later
    stet release         # writes the site to site/dist

## The rules

A bold rule that ends in "(proved)" holds for every seed and whistle, however long the story runs. The others are only tested. "How it's checked" says where the proofs and the tests stop.

### Days and birds

- The page shows five days of the first year, and then one day a year, each a season later than the last. Days are counted from 0.
- **Machines sound only in the first autumn (proved).** They're an orange jackhammer, a white reversing truck and a crimson chainsaw.
- The elder bird sings from a mound of earth on the left, and a young bird learns on a log on the right. Each spends four years on the log, and then six on the mound.
- A bird hears all of a day's sounds, so birds come and go in the night. He's wholly on the wall at every beat that he sings, copies or borrows from.
- A bird keeps his wing color from log to mound, and it's plainly unlike his teacher's. Wings go chestnut, blue, gold, wine, teal and ivory, and then round again.

### Songs

A song has one tile to a beat, and a silent beat is a rest. A retelling is a bird's copy of a song.

- **A bird sings only what he has heard. He copies an earlier song, and any swapped tile comes from the creek or the rain, on days when he was in the gully. So only the first bird copies a machine itself, and no song takes a tile from another machine or from the whistle (proved).**
- **Each retelling changes at most one tile (proved).**
- **A song keeps its original rhythm, and at least one of its original tiles (proved).**
- The elder sings at every dawn after the first, most in winter, and leaves out the truck in summer. From his second day on, a young bird copies the first one or two of those songs.
- A bird's song sets out from his beak, and never before the ones that it copies have finished.
- By year 30 the jackhammer has exactly one orange square, and at least ten green ones.

### A young bird's first try

- **A young bird who doesn't come in summer has just one try on his first day. It's an exact copy of the last reversing truck sung on the mound that morning, and nobody ever copies it (proved).**
- Every second bird comes in summer and only listens, as Myrtle, Sassafras and Banksia do. Bracken, in year 7, is the first to have a try.
- The try comes after all of the elder's songs, and rests where the young bird's first song always does. As it begins, the caption changes from "has come to listen" to "tries the reversing truck" for the rest of the day.

### Making a whistle

- **Whistle** opens twelve beats, which hold the story's whistle, or else rests. Each press steps a beat through low, middle, high and rest, and the three notes are violets. The wall shows the tune over a dimmed gully, whose songs can't be touched.
- **Hear it** plays the tune, and **Cancel** or Escape changes nothing.
- **Whistle it** needs three notes, and a day no later than 999, which is in year 996. Past that day the beats still open, and the line beneath them and the tooltip on **Whistle** say why it's too late.
- The whistle becomes the last sound of the day that's showing. The story plays on from there, or shows that noon if it's paused.
- **A story has one whistle at most, and nothing is left of one that's replaced or taken back (proved).** Only a saved address brings it back. **Take it back** shows when there's a whistle, and lands at noon of the day that's showing.
- A whistle changes no other song, swap or rain, and moves no other ribbon.

### Handing a whistle down

- **Every bird's whistle comes from the visitor's tune, and is sung on a later day (proved).**
- At each later dawn the elder sings it once, after his machines, and the very first copy is exact. A young bird copies that morning's version after his own machines, except on his first day.
- **It keeps over half of its violet tiles for five years, and has exactly one from thirty years on (proved).** Years go by the date, so a whistle from any day of year 1 is thirty years old in year 31.
- Violet is swapped first, and wears evenly down to one tile by 25 years on. After that, the other tiles are still swapped now and then.
- On the whistle's day and the next, the caption is about the whistle, though the second still tells of a new bird on the mound.

### Stacks of ancestors

- Touching a song opens a stack of its ancestors, with who sang each and what changed. Tab and Enter reach the songs too. **Back to the gully**, Escape or a touch on the wall closes it.
- A touch on or next to a flying tile opens its song, and a borrowed tile opens the creek or the rain. A song's resting place comes first, then the nearer flying tile, counted in whole tiles, and then the later song.
- **A stack skips no ancestor. Its rows run back to the machine or the whistle, each straight beneath the last and at most one tile different (proved).**
- **One bird's unchanged retellings share a row (proved).** The row says how many there were, if the screen has room.
- A line of more than 26 rows is folded into pages, and turning them reaches every row. **Each page ends at the machine or the whistle, and every row is either on it or counted in a fold (proved),** such as "22 earlier versions…".

### Playing and listening

- Thirty years take about ten minutes, and the story goes on after that. **Hurry** is four times as fast, and sets a paused story going. The slider skips forward or back, and reaches thirty years past a whistle.
- The story waits while a stack or the beats are open. It opens paused if the device asks for less motion.
- **Playing on never rewrites the past (proved).**
- **Sound** plays each tile on its own beat, and rests are silent. In a hurry songs keep their tempo, so one stays silent if it begins while another is being heard. The creek and the rain always sound.
- In a stack, **Hear it change** plays the rows that are showing, from the bottom up. Turning a fold or closing the stack stops it.
- A double press that closes a stack or the beats does just what one press does, by finger, mouse or key, with up to 400 ms between its halves. For half a second the page ignores presses within 24 pixels of the first, or Enter and Space if the first was a key. Every quick press on a beat counts.

### Addresses

- Each visit tells a story by chance, unless the address has a seed, such as `?seed=7`.
- A shared address goes on telling its story. The same seed and whistle always tell the same one, and no change to the code may alter its songs, swaps or rain.
- Whistling, or taking it back, writes the seed and any whistle into the address, and drops all else. In `?seed=7&whistle=5-103200312010`, 5 is the day and the rest are the beats, with 0 for a rest and 1 to 3 for low to high. Such an address opens at noon of that day.
- A seed that can't be read, even an empty one, gets a story by chance, with the address's whistle. A whistle that's malformed or breaks the rules is left out.
- The line under the caption says which of them couldn't be read, in place of any swap, on the opening day and the next. The address is left as it is, until whistling or taking it back writes a good one and ends the notice.

### The wall

- Everything is shown by recoloring tiles that stay put, including mist, moonlight, rain, moss, the crew and the shaking tail.
- **No two tiles overlap, and recoloring changes only the tiles that were given a new color (proved).** Every pixel belongs to a tile, and each beat of a song comes to rest on exactly one.
- **A day's ribbons are just the songs that sounded on that day (proved).** No two of them overlap, and nor do their buttons, even when there are twelve.
- Any two kinds of tile differ in color and in sound. The creek's green tiles ripple while the story plays, except in a stack, and a song's other tiles hold still.

### Windows and screens

The top of `site/style.css` lists the five layouts. Sizes here are in pixels.

- The wall keeps its size and place as the words change, and as a stack or the beats open. Up to 960 wide or 480 high the page always has a scrollbar, so that one can't come and go.
- The words are beside the controls from 1280x800 up, and above them in a smaller window. From 1024x600 up, with ordinary text, the whole page shows without scrolling.
- A phone on its side, from 608 wide and 336 to 480 high, shows the wall's full height beside the words and the controls, even with a stack open. A shorter one scrolls.
- On a narrow screen the wall slides sideways, and slides by itself to each day's songs and singers. On an upright phone their wings are mostly off the screen.
- A short window scrolls to a stack or the beats. In any small window, a touched song comes into view with as many ancestors as fit, and stays there when the phone is turned.
- With forced colors, a note stands on a bar that's taller for a higher note, and a rest has a dashed edge and no bar. The slider shows its track, and **Hurry** and **Sound** are filled in when they're on.

These hold from 360 pixels wide:

- The words are whole and clear of the controls with a default font of up to 24 pixels, though the page may scroll.
- Each bird's song comes to rest wholly on the screen, with his head in sight, and is at least 24 high to touch. The slider lands on the day's last song and its singer.
- A stack's labels are whole through year 30, clear of its tiles, and in type of at least 10 pixels.
- From 336 high, the tune's tiles, the beats and their buttons show together, and each beat is at least 24 square.

## How it's checked

The page keeps a record of every sound, called the chronicle, and the proofs about songs are proofs about that record. It's also proved that the chronicle accepts any honest copy or swap that comes in order, and never has to refuse one of the story's. That the wall, the words and the sound follow the record is only tested, partly against plain models. So are a stack's names, years and counts.

Recoloring is proved to leave every tile in its new color, so long as the page remembers rightly which colors were showing. The compiler lets nothing edit a wall once it's laid, and no file but `canvas.stet` draw. No proof shows that the page never stops with an error, since indexes and sums that aren't proved safe are checked as it runs.

| Test | What it checks |
|-|-|
| `rules/story.tests` | Shared addresses: it pins the first 200 days of three seeds and of four addresses with a whistle, leaving out first tries. |
| `canvas.tests` | After many recolorings, some 4,000 pixels have the right colors. |
| `styles.tests` | In both style sheets, a rule that names the wall or a layer of it only sizes and places it. |
| `test/recoloring.py` | At fourteen moments in four windows, the canvas is only handed whole images, each pixel shows its tile's one color, and the screen matches a canvas with no styles. Only words and controls are animated. |
| `test/layout.py` | The wall holds still and the words fit in some 300 windows, whose scrollbars take up room. |
| `test/contrast.py` | With forced colors, the controls can be told apart by shape. |

The tests have these gaps:

- They'd miss a mark that's drawn only at some other moment, and a style for another window that reaches the wall by another name or from a third sheet.
- The screenshots leave out the frame's edge and corners, a stack's words, tooltips and focus rings. To allow for Chromium's rounding, 2% of the wall may differ by up to 16 levels in 255.
- Labels after year 30 were only measured. At 360 pixels wide they fit through year 120, in a font as wide as Arial. After that, a long one loses a letter or two until the wall is slid.
- Nobody has judged the sound by ear.

## The code

| In site/src | What's there |
|-|-|
| `rules/` | Songs, birds and the chronicle. Start with `chronicle.stet`, and then `story.stet`, which tells each day. |
| `mosaic/` | How tiles are shaped, cut, set and recolored. |
| `scene/` | Where the gully's tiles lie, and what color each is at a given moment. |
| `audio/` | The sound of each tile. |
| `state/` | The story's clock (`player`), its `address`, its `sound`, and what's open (`panel`), which may be a stack (`ancestry`) or a tune (`draft`). |
| The rest | The views and their words, beginning with `app.stet`, and the page tests, by subject. |

Tests get their stories from `rules/stories.tests`, and their places on the wall from `places.tests`. The scripts in `test/` work the built page through `test/support/driver.py`.

The page uses Stet's look, icons and tooltips. It leaves out widgets/dialog, since the ancestors and the tune belong on the wall's own tiles, and widgets/toasts, since a toast would cover a phone's wall or controls. It leaves out extra/zoomable, since a phone needs only to slide one way, and widgets/shortcuts, since Escape is its only shortcut.
