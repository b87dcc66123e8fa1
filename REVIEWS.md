# Reviews

## 2027-01-09, at 56468de: no bug found

### What I tried

All of it was on the built site, in a real Chromium.

- **Mirror.** Drawings, photos and creatures, with pins on and off. After twenty presses on each pad,
  the download had the same bytes. What the page before Mirror saved gave the same blend.
- **280 random actions** with the pads' tools and buttons, undone and redone in tens. Every step came
  back exactly, and a second tab and a reload showed the same pads and blend.
- **Files.** JPEGs that are marked as turned or flipped, WebP, SVG, files that are empty or cut short,
  and 48 million pixels. Flat, half-transparent and one-pixel pictures, a flat one with its pins at
  the corners, and a creature that's wholly erased.
- **Saving.** Full storage, two tabs, and a browser that's killed 0.3 to 2 seconds after a change.
- **A whole run** by the keys, with a pause and a blink. Each blend came once at each size, for 394 to
  428 ms. Eight saved runs at the edges of the verdict, each with both limits of the tuning.
- **Size.** Windows from 320 to 1,920 pixels wide, and 1,500 strokes on a pad, which still had its new
  blend in about a second.

I tried no phone, printer, screen reader, real camera file or other browser.

### For the owner to decide

I saw each of these. An owner could fairly accept them, so I don't count them as bugs. The worst is
first. A place is (across, down), in hundredths of the pad.

1. **Swap, while a photo is being read, makes it replace the other picture's backing.** Have the ram on
   the near pad, and a photo with strokes on the far one. Choose a JPEG of 8,064 by 6,048 for the near
   pad, and press Swap 0.2 seconds later. The ram, which she meant to replace, stays. Her first photo
   is gone, and the new one is under its strokes. One Undo brings it back. Reading took about 0.7
   seconds, with no sign on the page. A Clear in that time is followed by the photo too.
2. **A change in one tab takes away Undo in the other.** Clear a pad in one tab, and then draw a stroke
   on the other pad in a second tab. The first tab's Undo is disabled, so the cleared picture can't be
   had back. That keeps Undo from erasing the other tab's work, but she isn't told.
3. **Two tabs can lose a change over a longer time than README.md said,** which was "a few
   milliseconds". With a photo on each pad, mirror the near pad in one tab and the far pad in another.
   One press was lost, with no notice, in all four tries at 10 to 40 ms apart, and in one of two at
   80 ms. Both were kept at 160 ms. It took a script to press that quickly.
4. **After Mirror, the keyboard's line doesn't join her last mark.** Make a dot at (25, 50), mirror,
   move down and press Enter. The dot is at (75, 50), but the line starts at (25, 50), where the
   preview shows it.
5. **The poster's distance holds only if she measures.** It was 728 pixels wide in one window and 1,008
   in another, and both said "If this is 18 cm wide, it should flip at about 3.0 m."
6. **A window that's 280 pixels wide crops the largest glimpse,** and her answer to it still counts.
7. **An SVG is refused,** with the notice that it couldn't be read, though the browser can show it.
   README.md said that any picture that the browser can read is taken.

A tab that runs the page from before Mirror turns a mirrored photo back, under mirrored strokes, as
README.md says. The ticket accepts that.
