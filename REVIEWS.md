# Reviews

## 2027-01-08, of f9e9ae4

One small bug was found. Nothing broke a rule of the brief.

### What was tried

All of it was on the released page in Chromium, with a mouse, keys and emulated touch.

- **The proved rules, read off the canvas.** 149 stacks, with 5,812 rows and every fold turned, from five stories. They had seeds from -1 to the largest, whistles of three to twelve notes on days 0 to 999, and first tries. The rhythm, the one changed tile and its source, the last original tile, the violet and the summary's counts were all right.
- **Addresses.** Huge, negative and unreadable seeds, seven malformed whistles, and the page served from a folder.
- **Doing things twice, and undoing them.** Double presses, replacing a whistle, taking it back, and Back. Escape after a click elsewhere, and after turning a fold. Holding a flying tile until the next day. Dragging the slider, cancelling the drag, and playing on.
- **A first try,** played with Sound on. Sounds were counted, and not listened to.
- **Windows** from 360x640 to 1280x800, and 1,500 random presses, keys and turns of the phone, with no error.

### Bugs

1. **A double tap on a button that closes the beats or a stack throws the story to another year.**
   - Input: at 360x740, with touch and less motion, open `?seed=7&whistle=20-103200312010`, which shows the summer of year 17. Tap **Whistle**, and then tap the middle of **Cancel** twice, 150 ms apart.
   - Right answer: it's still the summer of year 17. README.md says that Cancel changes nothing. A double click does no harm at 1280x800, and the tests ask the same of a double click on a song.
   - What it did: it showed the winter of year 47.
   - Likewise, **Whistle it** went to the autumn of year 1, **Take it back** to year 15, and a stack's **Back to the gully** to year 34. All four jump with a mouse at 820x1180 too, and **Whistle it** does at 844x390. That one is the worst, since a visitor who has just made a tune lands on a day without it. The whistle itself is kept.

### For the owner to decide

These look deliberate, but could hurt a visitor.

- **Should a replaced whistle be recoverable?** Open `?seed=7&whistle=5-103200312010`, slide to year 17, change a beat and press **Whistle it**. The old tune and its day are gone, with no warning, and the browser's Back leaves the page. After **Take it back**, the beats are all rests. Only a saved address brings the whistle back.
- **Should the page say when it can't read a seed?** `?seed=7x&whistle=30-103200312010` tells a different story on each visit, and says nothing, so a damaged link passes for the sender's story. A damaged whistle does get a notice.

## 2027-01-08, a second look, of b0a1a2f

Two bugs were found, both in the layout. No song broke a rule. The code hasn't changed since the review above, so its bug is still open.

### What was tried

All of it was on the released page in Chromium, where the review above didn't look.

- **Windows with scrollbars that take up room.** Some thirty, from 320x568 to 2560x1300. Also larger default text, and high contrast.
- **Sound against the canvas.** **Hear it change** on all four kinds of song, 65 rows in all. Every note that was handed to the speaker had its tile's pitch, and every rest was silent. Stop and Escape ended it.
- **A long run.** From a whistle on day 999 to year 1546, with Hurry, Sound and a sped-up clock. There was no error, the slider kept up, and the heap stayed at 14 to 15 MB. A new whistle was then refused, and the old one could be taken back.
- **Fast presses.** Double taps on **Whistle** in seven windows, quick presses on the beats, and a double click or a held Enter on a fold, with the processor up to ten times slower. All were harmless. A script that clicks "22 later versions…" twice in one go does get "range out of bounds", but no mouse or key did, so that isn't counted.
- **Coming back.** Reload, Back from another page, and addresses with `index.html`, a fragment or a tracking tag. Also tooltips as the day changes, and the slider by keys.

### Bugs

1. **On a laptop, the whole wall jumps sideways as the words change, and the line about a swap is cut off.**
   - Input: open `?seed=7` in a 1366x650 window, which is about what a 1366x768 laptop has. Its scrollbars must take up room, so start Chromium without `--hide-scrollbars`. Watch, or slide from the summer of year 1 to the autumn of year 2.
   - Right answer: the wall holds still, and the words fit. SPEC.md says that tiles "stay put", and style.css says that the words "mustn't move the wall".
   - What it did: when "Wattle swaps a tile of the jackhammer for one from the creek." appeared, its second line was below the window. A scrollbar came, and the wall moved 7.5 pixels left, which is nearly a tile. It moved back at the next dawn. Left to play in a hurry, it jumped 42 times by year 31.
   - At noon, that happens on 21 of the slider's 34 days. It's 23 at 1366x625, 21 at 1280x632, 6 at 1536x730 and 4 at 1600x770. It didn't happen at 1280x720, 1440x790 or 1920x950.

2. **With large text in a narrow window, the words are printed over the Play button.**
   - Input: set the browser's default font size to 24 pixels, open `?seed=7` at 360x740, and slide to the summer of year 5.
   - Right answer: the words and the controls are clear of each other, as they are at 16 pixels.
   - What it did: the end of "Myrtle swaps a tile of the jackhammer for one from the creek." ran through Play and up against the slider's "Year 1". They overlap at 390x664 and 412x780 too.

### For the owner to decide

- **Should a bird who comes in summer have a try?** README.md asks this too. With seed 7, Myrtle (year 1), Sassafras (year 13) and Banksia (year 25) are silent all through their first day. So three of the five newcomers in thirty years, including the first that a visitor meets, still do what the ticket complained of.
- **Should the beats show their notes without color?** In high contrast (forced colors), all twelve buttons look alike, whether they're rests or notes, and the slider has no track. The tune still shows on the wall.
