# Reviews

## 2027-01-09, of de0aae2
I drove the built page in Chromium, with the GPU in software, by mouse, finger and keyboard. I tried the star's cases 1 and 2, replaying a full sea from 3 s, dragging off the chart, a full sea with its links throttled, an empty sea, pressing things twice, and 315 window sizes from 320x280 to 1920x1200. In about 1,450 random steps there was no panic, and at each pause the counts, the verdict and the chart's figures agreed. Without the page, I tried 4,440 layouts (225 to 316 peers), and starred 8 tiles at 4 times on 6 seas. I found nothing wrong with trading, extinction, the star or the timeline's figures. I didn't try a real phone, GPU or screen reader.

### Bugs
**1. While the past is on show, the keyboard has no cursor on the stage, but its taps still act.** The author of the star noticed this too.
- Input: at 1280x800, let a fresh page finish, and choose Remove. On the chart, press Home and then Right 8 times. Shift+Tab to the stage, and press Enter.
- Right: the cursor and its line of help show once the stage has the focus, as they do in the present. README.md says "Tab to the stage. The arrows then move a cursor", and invites changes in the past.
- Seen: neither shows, and the arrows don't bring them up. Enter removed the peer under the unseen cursor, which was the source, made 23 tiles extinct and began a new try. Only then did the cursor appear. So a keyboard can't see where the first change of a try will land, and the try that it leaves can't be visited again.

**2. In a narrow window that's wider than it's tall, the chart covers the controls.** That's about the shape of half a phone's split screen.
- Input: open the page at 360x340, and tap Link.
- Right: Link is chosen. README.md gives the layout for "windows from 320 pixels wide", and the timeline's ticket (bb28b9a) says that in those "the chart, the verdict and every control stay in sight, and the sea remains the largest part".
- Seen: the tap lands on the chart, so the page pauses and the tool stays Look. The chart lies over Look, Link, Pause, Hurry and part of the sea. The verdict has one word to a line and is cut off, and "Remove the source" is scrolled out of sight. The panel's picture is 33 pixels wide, so its counts overlap and the star can't be made out.
- At 412x400 a tap in the middle of Look or Pause misses too, and at 384x380 so does one on Hurry. At 430x420 and the wider sizes that I tried, every button could be reached.
- In a short upright window the sea isn't the largest part. At 360x420 it's 88 pixels tall, under a panel of 128 and over a timeline of 118.

### For the owner to decide
None of these is counted as a bug.
- **Should a second Start over wipe the try to compare with?** Play the pair to its end, and press Start over: "last try: 19 s". Press it again, as a double click would: "last try: not yet", and the finished try is gone for an empty one.
- **Should a Drop that completes everyone earn the result?** README.md says that it doesn't. With the pair at 0, Drop on the other peer and unpause. The panel says "2 of 2 peers complete", and the chart stays at "All complete: not yet".
- **Is a star that only settles ties enough?** This is README.md's open question. Its figure is the best case, a star at 0, which a viewer only gets by going back or starting afresh. A tile reaches every peer at 37 to 56 s with no star, and at 19 or 20 s if it's starred at 0. Starred at 6 s, where the page opens, it gets there at 26 to 46 s, and in 4 of 48 runs no sooner than without. Starred at 25 s, it gains 10 s at most, and often 2 or less.
- **Should a newcomer take the nearest empty place?** At 1280x800 on the first sea, remove everyone, and tap with Link at (631, 253) in the window, where a peer's mosaic was. The newcomer appears in the next peer's place, 26 pixels to the left, so a drag or a Drop at the same spot misses it.
