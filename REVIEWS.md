# Reviews

## 2027-01-09, of de0aae2
I drove the built page in Chromium, with the GPU in software, by mouse, finger and keyboard. I tried the star's cases 1 and 2, replaying a full sea from 3 s, dragging off the chart, a full sea with its links throttled, an empty sea, pressing things twice, and 315 window sizes from 320x280 to 1920x1200. In about 1,450 random steps there was no panic, and at each pause the counts, the verdict and the chart's figures agreed. Without the page, I tried 4,440 layouts (225 to 316 peers), and starred 8 tiles at 4 times on 6 seas. I found nothing wrong with trading, extinction, the star or the timeline's figures. I didn't try a real phone, GPU or screen reader.

### Bugs
**1. While the past is on show, the keyboard has no cursor on the stage, but its taps still act.** The author of the star noticed this too.
- Input: at 1280x800, let a fresh page finish, and choose Remove. On the chart, press Home and then Right 8 times. Shift+Tab to the stage, and press Enter.
- Right: the cursor and its line of help show once the stage has the focus, as they do in the present. README.md says "Tab to the stage. The arrows then move a cursor", and invites changes in the past.
- Seen: neither shows, and the arrows don't bring them up. Enter removed the peer under the unseen cursor, which was the source, made 23 tiles extinct and began a new try. Only then did the cursor appear. So a keyboard can't see where the first change of a try will land, and the try that it leaves can't be visited again.

**2. In a narrow window that's wider than it's tall, the chart covers the controls.** That's about the shape of half a phone's split screen.
- Input: open the page at 360x340, and tap Link.
- Right: Link is chosen. README.md gives the layout for "windows from 320 pixels wide", and the timeline's ticket (bb28b9a) says that in those "the chart, the verdict and every control stay in sight, and the sea remains the largest part".
- Seen: the tap lands on the chart, so the page pauses and the tool stays Look. The chart lies over Look, Link, Pause, Hurry and part of the sea. The verdict has one word to a line and is cut off, and "Remove the source" is scrolled out of sight. The panel's picture is 33 pixels wide, so its counts overlap and the star can't be made out.
- At 412x400 a tap in the middle of Look or Pause misses too, and at 384x380 so does one on Hurry. At 430x420 and the wider sizes that I tried, every button could be reached.
- In a short upright window the sea isn't the largest part. At 360x420 it's 88 pixels tall, under a panel of 128 and over a timeline of 118.

### For the owner to decide
None of these is counted as a bug.
- **Should a second Start over wipe the try to compare with?** Play the pair to its end, and press Start over: "last try: 19 s". Press it again, as a double click would: "last try: not yet", and the finished try is gone for an empty one.
- **Should a Drop that completes everyone earn the result?** README.md says that it doesn't. With the pair at 0, Drop on the other peer and unpause. The panel says "2 of 2 peers complete", and the chart stays at "All complete: not yet".
- **Is a star that only settles ties enough?** This is README.md's open question. Its figure is the best case, a star at 0, which a viewer only gets by going back or starting afresh. A tile reaches every peer at 37 to 56 s with no star, and at 19 or 20 s if it's starred at 0. Starred at 6 s, where the page opens, it gets there at 26 to 46 s, and in 4 of 48 runs no sooner than without. Starred at 25 s, it gains 10 s at most, and often 2 or less.
- **Should a newcomer take the nearest empty place?** At 1280x800 on the first sea, remove everyone, and tap with Link at (631, 253) in the window, where a peer's mosaic was. The newcomer appears in the next peer's place, 26 pixels to the left, so a drag or a Drop at the same spot misses it.

## 2027-01-09, of fc25f27
This looked where the review above didn't. The code is the same, so its two bugs are still open. I drove the built page in Chromium, with the GPU in software, and read the mosaics, links and rings that it hands to the GPU. In 840 random steps on 12 seas, those agreed with the panel and the star, and 478 visits to a moment and 53 replays matched what had been. A throttled full sea ran to 420 s, took about 20 MB, and gave back its last 300 moments unchanged. The star's cases 3 to 7 hold. I also tried crashing the GPU, having none, opening with a stage of no height, one finger on the stage and one on the chart, and canceled touches, and found nothing wrong there. I didn't try a real phone, GPU or screen reader.

Positions are pixels of the window.

### Bugs
**1. A newcomer can end up where no zoom or pan shows it, and it still keeps tiles alive.**
- Input: open the page at 960x1000, and widen the window to 1920x1000. With Link, drag from the source to the open water at (1850, 370). Let everyone complete, and narrow the window to 960 again.
- Right: the newcomer can be seen and removed. SPEC.md has mosaics that fill in on the screen, and README.md lets the viewer remove "any other peer". 122bd6a already took a peer "which no pan could bring into view" for a bug.
- Seen: it's off the stage. I panned as far as it would go at 60 zooms, and the view always stopped at least three peers' spacings short of it. After sweeping Remove over the whole stage, the sea is empty, but the panel says "The source has gone, and the picture lives on" and "1 of 1 peers complete". Start over keeps that peer. Widening the window again is the only way to reach it.
- A newcomer also drops out of the widest view in two easier ways, with nothing to say that zooming *in* is the way to find it. One is to open the page on a phone (390x844), turn it on its side, link out to (825, 150), and turn it back. The other needs no resize: at 1280x800, zoom in a little, pan to the east edge, tap with Link at (1100, 275), and zoom out. That try ends with every mosaic in sight full, "267 of 268 peers complete" and "All complete: not yet".

**2. After a click on the stage, Space uses the tool on the source, though no cursor is on show.** This is in the present, unlike the first bug of the review above.
- Input: on a fresh page at 1280x800, choose Remove, and click the peer at (383, 41). Press Space, as someone who wants to pause might.
- Right: no peer goes that the viewer hasn't pointed at. README.md has Space tap at a cursor that the viewer gets by tabbing to the stage, and this viewer has seen neither the cursor nor its line of help.
- Seen: the source was removed, far from the pointer, and 23 tiles went extinct. Only then did the cursor appear, in the middle of the stage, which is where the picture starts.

**3. A quick swipe that runs off the stage misses what it crossed just before the edge.**
- Input: at 1280x800 on the first sea, choose Cut, and swipe down across the bottom right bridge, with the pointer reported at (995, 440), (995, 500) and (995, 560). The bridge is at y = 504, and the stage ends at 550.
- Right: the bridge is cut. The hint says "swipe across several. Try the bridges", and README.md only has a drag do nothing "while it's off the stage".
- Seen: nothing is cut. The same swipe at half the speed, in steps of 30 pixels, cuts it. Throttle and Remove miss in the same way. At 390x844, a finger that goes from (200, 455) to (200, 575) in steps of 40 throttles 10 links or removes 6 peers, and in steps of 10 it gets 12 or 7.

### For the owner to decide
Neither of these is counted as a bug.
- **Should more links to the source slow everyone down?** It follows from the stricter reading of "rarest", which is settled, but README.md doesn't name this cost. A peer that's linked to the source takes nothing from its other neighbors while there's a tile that only the source offers it. On the first sea at 1280x800, from Start over, all are complete at 53 s. With 10 more links from the source to random peers it's 62 s, and with 50 it's 91 s. With a link to every peer, the doubling that SPEC.md is about stops altogether. The copies grow by 2 a second, which is the source's own limit, and after 600 s there are 1,235 of 9,612. The page then took 0.6 to 1 s to work out each second, so Hurry gains little.
- **Should the page support high contrast mode?** With Chromium's forced colors in a light theme, the panel's extinct tiles are blank with no cross, the chart's playhead is white on white, and the legend has no colors to tell the two lines by. The counts, the verdict and the sea can still be read.
