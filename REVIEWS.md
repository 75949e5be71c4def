# Reviews

## 2027-01-08, of f9e9ae4

One small bug was found. Nothing broke a rule of the brief.

### What was tried

All of it was on the released page in Chromium, with a mouse, keys and emulated touch.

- **The proved rules, read off the canvas.** 149 stacks, with 5,812 rows and every fold turned, from five stories. They had seeds from -1 to the largest, whistles of three to twelve notes on days 0 to 999, and first tries. The rhythm, the one changed tile and its source, the last original tile, the violet and the summary's counts were all right.
- **Addresses.** Huge, negative and unreadable seeds, seven malformed whistles, and the page served from a folder.
- **Doing things twice, and undoing them.** Double presses, replacing a whistle, taking it back, and Back. Escape after a click elsewhere, and after turning a fold. Holding a flying tile until the next day. Dragging the slider, cancelling the drag, and playing on.
- **A first try,** played with Sound on. Sounds were counted, and not listened to.
- **Windows** from 360x640 to 1280x800, and 1,500 random presses, keys and turns of the phone, with no error.

### Bugs

1. **A double tap on a button that closes the beats or a stack throws the story to another year.**
   - Input: at 360x740, with touch and less motion, open `?seed=7&whistle=20-103200312010`, which shows the summer of year 17. Tap **Whistle**, and then tap the middle of **Cancel** twice, 150 ms apart.
   - Right answer: it's still the summer of year 17. README.md says that Cancel changes nothing. A double click does no harm at 1280x800, and the tests ask the same of a double click on a song.
   - What it did: it showed the winter of year 47.
   - Likewise, **Whistle it** went to the autumn of year 1, **Take it back** to year 15, and a stack's **Back to the gully** to year 34. All four jump with a mouse at 820x1180 too, and **Whistle it** does at 844x390. That one is the worst, since a visitor who has just made a tune lands on a day without it. The whistle itself is kept.

### For the owner to decide

These look deliberate, but could hurt a visitor.

- **Should a replaced whistle be recoverable?** Open `?seed=7&whistle=5-103200312010`, slide to year 17, change a beat and press **Whistle it**. The old tune and its day are gone, with no warning, and the browser's Back leaves the page. After **Take it back**, the beats are all rests. Only a saved address brings the whistle back.
- **Should the page say when it can't read a seed?** `?seed=7x&whistle=30-103200312010` tells a different story on each visit, and says nothing, so a damaged link passes for the sender's story. A damaged whistle does get a notice.
