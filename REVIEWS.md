# Reviews

## 2027-01-09, at 80c4960: one bug

This one looked where the review below didn't.

### The bug: after a save fails in one tab, that tab erases what another tab saves

**Input.** It takes storage that's nearly full, which I filled by script, as another page on the same
origin could. This leaves room for strokes, but not for a photo:

    let filler = "";
    for (let size = 1 << 23; size >= 1; size /= 2) {
      try { filler = localStorage.filler = filler + "x".repeat(size) } catch {}
    }
    localStorage.filler = filler.slice(100000);

1. In tab A, choose a grainy JPEG of 4,000 by 3,000 for the near pad. She's told that it couldn't be saved.
2. In tab B, draw three strokes on the far pad. They're saved, with no notice.
3. Seconds later, go back to tab A, and take the photo away by Undo, or by Clear on the near pad.

**The right answer.** The three strokes are still on the far pad. README.md says "What she makes isn't
lost", and "one tab doesn't erase another's work". They had been saved, and she never cleared that pad.

**What the page did.** Tab A never showed the strokes, and step 3 erased them from tab B and from
storage, with no notice. Tab B's Undo was disabled, and neither Redo in tab A nor a reload brought them
back. That happened in all four tries. With room for the photo, the strokes were kept.

It also happens after there's room again. For these two, fill storage to the brim, and delete the
filler as soon as tab A's save has failed:

- **A photo is lost.** A stroke fails to save in tab A. In tab B, put a photo on the far pad, and draw
  on it. Then draw one stroke on the near pad in tab A. The photo and its stroke are gone from both
  tabs, and no Undo brings them back. README.md says that a photo leaves the pads only by Clear, Undo,
  Redo or a new backing.
- **Her newest flip is lost.** A run that finds 73 pixels fails to save in tab A. In tab B, a run finds
  112, and is saved. Then name the lines every time in tab A. Tab B's tuner now goes by 73 pixels, even
  after a reload. README.md says that it goes by her most recent run that found a size, which is 112.

### What else I tried

All of it was on the released site, in a real Chromium, served from a subfolder.

- **A long sitting.** Two photos of pure noise, 240 strokes, twelve walks and a long drag of a slider.
  The tab's memory stayed near 500 MB or under, and a reload gave the same blend.
- **Coming and going.** The Back button, a frozen tab, reloading or closing just after a stroke, and
  opening tabs while she draws. No stroke was lost.
- **Other setups.** Storage that's blocked, plain HTTP, Wasm that's slow or missing, forced colors and
  large type.
- **Input.** Emulated touch on both pads at once, a stylus, a canceled drag of a pin, strokes that leave
  the pad, both mouse buttons, and Undo's keys after a button has gone and in a Russian layout.
- **Files.** PNGs with 16 bits, a transparent palette, a mark to turn them, 81 million pixels of
  hairlines and 30,000 rows. A folder dropped on a pad, and a photo dropped on a pin.
- **Whole runs** in three windows, each with a visit to the pads midway. Each had all 36 glimpses, and
  found 73 pixels. With the processor slowed twelve times, a glimpse lasted 371 to 620 ms.

I too tried no real phone, printer, screen reader, camera file or other browser.

### For the owner to decide

I saw each of these, and don't count them as bugs. The worst is first.

1. **Once she dismisses "couldn't be saved", she isn't told again** until a save has worked. With
   storage full, I dismissed it, and added four strokes and a photo. A reload lost them all, unasked.
2. **A pad that looks blank can cut holes in a new photo.** Draw a pen line from (30, 44) to (70, 44),
   and erase it. The page says that the pad has nothing to show. Choose a photo of a face: it has a
   white bar across its eyes, on the pad and in the blend. A new backing is meant to keep her strokes,
   but a photo is also meant to appear whole. She has to clear the pad, and choose it again.
3. **A zoomed page changes the glimpses, and only README.md says not to zoom.** At 150%, those that
   count as 40 to 320 pixels were 60 to 480. By the tuning's arithmetic, a blend that's promised for
   3.0 m would then flip at 2.0 m.
4. **The poster can show the old blend under the new distance for five seconds,** with no sign of it.
   README.md says up to a second. I had the eagle's pins 5 apart, and 30 long eraser strokes around
   them (7,200 points), moved the distance, and pressed "Show a friend". A download does wait.
5. **Turning a phone and reloading changes a width that she had accepted.** At 390 by 844, leave 7 cm
   and set 1.6 m. Reload at 844 by 390, and the blend is tuned for 18 cm at 1.6 m.
6. **Saved sketches that are cut short open as two empty pads, with no notice.** I cut them by hand.
   The damaged text stays in storage, but the page offers no way to it.
7. **What she fills in with the pen comes apart when it's enlarged.** In a face 16 wide on the near pad,
   eyes that are scribbled solid become zigzags in the blend. That follows from keeping pen lines thin.
8. **A double click on a creature in the menu also leaves a dot** on the pad beneath it.

## 2027-01-09, at 56468de: no bug found

### What I tried

All of it was on the built site, in a real Chromium.

- **Mirror.** Drawings, photos and creatures, with pins on and off. After twenty presses on each pad,
  the download had the same bytes. What the page before Mirror saved gave the same blend.
- **280 random actions** with the pads' tools and buttons, undone and redone in tens. Every step came
  back exactly, and a second tab and a reload showed the same pads and blend.
- **Files.** JPEGs that are marked as turned or flipped, WebP, SVG, files that are empty or cut short,
  and 48 million pixels. Flat, half-transparent and one-pixel pictures, a flat one with its pins at
  the corners, and a creature that's wholly erased.
- **Saving.** Full storage, two tabs, and a browser that's killed 0.3 to 2 seconds after a change.
- **A whole run** by the keys, with a pause and a blink. Each blend came once at each size, for 394 to
  428 ms. Eight saved runs at the edges of the verdict, each with both limits of the tuning.
- **Size.** Windows from 320 to 1,920 pixels wide, and 1,500 strokes on a pad, which still had its new
  blend in about a second.

I tried no phone, printer, screen reader, real camera file or other browser.

### For the owner to decide

I saw each of these. An owner could fairly accept them, so I don't count them as bugs. The worst is
first. A place is (across, down), in hundredths of the pad.

1. **Swap, while a photo is being read, makes it replace the other picture's backing.** Have the ram on
   the near pad, and a photo with strokes on the far one. Choose a JPEG of 8,064 by 6,048 for the near
   pad, and press Swap 0.2 seconds later. The ram, which she meant to replace, stays. Her first photo
   is gone, and the new one is under its strokes. One Undo brings it back. Reading took about 0.7
   seconds, with no sign on the page. A Clear in that time is followed by the photo too.
2. **A change in one tab takes away Undo in the other.** Clear a pad in one tab, and then draw a stroke
   on the other pad in a second tab. The first tab's Undo is disabled, so the cleared picture can't be
   had back. That keeps Undo from erasing the other tab's work, but she isn't told.
3. **Two tabs can lose a change over a longer time than README.md said,** which was "a few
   milliseconds". With a photo on each pad, mirror the near pad in one tab and the far pad in another.
   One press was lost, with no notice, in all four tries at 10 to 40 ms apart, and in one of two at
   80 ms. Both were kept at 160 ms. It took a script to press that quickly.
4. **After Mirror, the keyboard's line doesn't join her last mark.** Make a dot at (25, 50), mirror,
   move down and press Enter. The dot is at (75, 50), but the line starts at (25, 50), where the
   preview shows it.
5. **The poster's distance holds only if she measures.** It was 728 pixels wide in one window and 1,008
   in another, and both said "If this is 18 cm wide, it should flip at about 3.0 m."
6. **A window that's 280 pixels wide crops the largest glimpse,** and her answer to it still counts.
7. **An SVG is refused,** with the notice that it couldn't be read, though the browser can show it.
   README.md said that any picture that the browser can read is taken.

A tab that runs the page from before Mirror turns a mirrored photo back, under mirrored strokes, as
README.md says. The ticket accepts that.
