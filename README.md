# Eagle Near, Lion Far

Pictures that hold one animal in their fine lines and another in their blur. The page engraves six
creatures, blends them in three pairs, and finds the size at which your reading flips.

- **Look.** Choose a pair, swap its layers, and walk away from it, with the slider or on foot.
- **Find your flip.** Glimpse 36 blends, from 40 to 320 pixels wide, for 400 ms each. Name the animal
  that you saw, by its button or by ← and →. "I blinked" shows a glimpse again, and it still counts
  once. Leaving the tab pauses the run, and reloading ends it.
- **Draw your own.** Draw a near picture and a far one, on paper or over a creature or a photo. Turn on
  "Line up by pins", and put the pins on the eyes. "Mirror" makes a picture face the other way. Say how
  wide the blend will be and where it should flip, and then show it to a friend or download it. "Try an
  example" fills only the pads that have no backing and show no ink, and isn't offered if there's no
  such pad. To draw by keyboard, tab to a pad: the arrows move, Space makes a dot, and Enter a line.
  The arrows move a pin too.

Your last finished run, your last one that found a size, your sketches with their photos and pins, and
the width and distance that you chose are kept in your browser. Nothing is sent anywhere.

It's written in Stet, whose pages are experimental. It has been tried only in Chromium.

    stet run --watch    # serves it at http://127.0.0.1:8080
    stet prove          # proves the claims
    stet test           # runs the tests, some of them in Chromium
    stet release        # writes the site to site/dist

The scripts in slow/ need Python and Chromium. The gate doesn't run them, so run them by hand.

## The rules

A blend has two layers. The *fine* one is the near picture's lines, and the *coarse* one is the far
picture's blur. A *run* is one game of 36 glimpses. A *backing* is a photo or a creature on a pad.

The proofs are about what the page works out: a run and its verdict, what a change does to her
sketches, and how two drawings are lined up and added together. The steps around those are only tested:

- reading her pointer, keys and files, and saving and loading
- turning her strokes, pins and backing into what's on a pad, and into the drawing that's blended
- showing the results, on the screen or in a download (see "What the page shows")

**Each animal is the fine layer and the coarse layer equally often.**

- Proved: in every run, each animal is fine once and coarse once at each size. An answer is recorded
  as the layer that the named animal was in. A run gets a verdict only when it's whole.
- Proved: an animal's blend is made with its own drawing as the near one, and its partner's as the
  far one.
- Checked when it's loaded: that a saved run is still balanced. If it isn't, it's ignored.
- Only tested: which drawing is which animal's, and that the filters take the near drawing's lines
  and the far one's blur.

**Pairs are aligned, and balanced for contrast, before they're blended.**

- Proved: each drawing has two anchor points. Before it becomes pixels, it's slid and scaled, without
  being stretched, until they lie where the other drawing's do.
- Only tested: that the marks' widths are scaled too, and that the anchors are in the right place. A
  creature's are its pupils. With pins off, a sketch's come from the square around its ink, so two
  sketches get the same center and size.
- Checked on every blend: the two layers' root-mean-square contrasts agree to a thousandth, and
  clipping changes them by at most a twentieth in all. Clipping cuts off tones that are darker than ink
  or lighter than paper. It's proved that no pair of layers gets around those checks. A blank picture
  gives no blend.
- Proved: every pixel of a blend is the middle tone plus both layers at full strength, clipped to ink
  and paper. That goes for the creatures' blends and for her own.
- Only tested: turning a drawing into pixels, the filters, the measures of contrast and of clipping,
  and that at most one pixel in a hundred is clipped. Tests measure the balance again in the finished
  picture, where it's within 2% for the creatures and 5% for sample sketches and backings.

The balance is that of the full-size picture, since fading the fine layer is just what shrinking is
meant to do.

**A pad can have one backing under her strokes.** A new one replaces the old, keeps her strokes, puts
that pad's pins back at their start and turns pins on. They can't go off while either pad has a backing,
and stay on once it's cleared. A photo appears whole, centered, gray and upright, with paper where it
was transparent. It's kept as a JPEG, 1,200 pixels on its longer side. Besides JPEG and PNG, other kinds
of picture that the browser can read are taken, such as WebP, but not SVG. Of several files, only the
first is taken. A file that can't be read gets a notice, and changes nothing.

- Checked whenever sketches are made or loaded: that pins are on if there's a backing.
- Proved: Undo and Redo aside, only the "Line up by pins" switch turns pins off, and it changes neither
  pad.
- Only tested: the rest. slow/large_photos.py draws over photos of 200 and 48 million pixels, and times
  the frames.

**A new backing arrives whole, under just the ink that was showing.** Erasing never touches a backing
that she chooses afterward, whether she had erased on paper or on an earlier backing. It still hides the
ink that it hid. Erasing over a backing that's already there paints paper. A sketch that an older page
saved opens as it did there, with any holes in its backing, until she chooses a backing again.

- Proved: a new backing marks all her erasing on that pad as older than itself, and adding a stroke
  leaves that mark where it is.
- Only tested: that the pad and the blend are painted by that mark.

**How long a photo takes to read never changes what ends up on the pads.** While it's being read, its
pad says so, and the old blend stays. Whatever she does to the pads in that tab meanwhile shows at once,
and they end as they would have if it had been read at once. What she does then is saved when the photo
is there, and is called unsaved until it is. All of that is only tested. slow/swap_while_reading.py
tries it with a photo that really takes time.

- A limit: if another tab saves the pads in that time, the photo and her later steps go on top of its
  work. If they would clear or replace something that it has changed, they're dropped, and she's told.
- A limit: until a file turns out to be unreadable, the pins, their switch and Redo look as they would
  with a photo. A pin that she moves then stays where she saw it go.

**With pins on, what's under each pin meets at one spot in the blend.** Each pad's whole picture is
slid, turned and scaled until its pins land on their starting places. Lining up never mirrors or
stretches it. The pins stay on the pad, at least 5% of its width apart. A pin is dragged by its numbered
head, which stands off from its point, so a stroke can begin at the point, and can pass under the
head. A drag is one step for Undo, and so is a press of an arrow key, however long it's held.

- Proved: lining up gives every stroke, and a backing's top corners, the same turn, slide and scale.
  Wherever the pins are, that brings them to their meeting places, without stretching or mirroring.
- Proved: moving a pin changes no stroke, and working out where it stops never moves the other pin.
- Checked whenever pins are made or loaded: that they're on the pad, and far enough apart.
- Only tested: that each pad keeps its own pins and is lined up by them, that a backing's pixels follow
  its corners, where a pin stops, and that the example's pins are on its eyes.

**Mirror reverses one pad's picture left for right, about the pad's middle.** Its backing, strokes and
pins go together, whether pins are on or off. The two pins trade numbers, so that 1 is still on the
left eye and the picture stays upright in the blend. Mirroring twice gives back exactly what she had,
a photo loses nothing, and the other pad never changes. Each press is one step for Undo, even if the
picture looks the same both ways. The button is disabled on a pad with no strokes and no backing. What
she draws afterward appears where she draws it. A new backing or a picture from the example arrives the
right way round, and a new backing leaves her strokes where they show.

- Proved: Mirror takes every stroke and both pins straight across, and the pins trade numbers. The
  backing is only marked as facing the other way, so the photo itself never changes.
- Proved: mirroring twice gives back exactly what she had, and Mirror never changes the other pad or
  turns pins on or off.
- Proved: a new backing is marked as the right way round, and moves no stroke.
- Only tested: that the picture then faces the right way on the pad, in the blend, on the poster and in
  the download. The button, Undo and the example are only tested too. slow/large_photos.py mirrors two
  large photos twenty times each.

**Where a backing doesn't fill the blend, it fades out.** Each edge that's in the blend fades over 12%
of the blend's width, or a quarter of a small backing's shorter side. It fades to the mean tone of that
rim, and not to paper, which would show it as a box. Ink beside a photo still shows, and the eraser
leaves no mark there. With a backing on the near pad, the two layers are as close together as the
creatures' are, so an eagle and a lion make the griffin of Look at the same tuning. All of that is only
tested.

**If a picture has nothing left to show, there's no blend, and the page names that pad.** It may be
empty, flat, erased or cropped away. With pins off, a pad with no ink just gets the invitation to draw.
That's only tested.

**Enlarging makes a pen line on the near pad at most one and a half times as thick,** with pins on or
off. That's only tested, as is that the example's download is the same as before there were pins.

**Balance comes before visibility, but she's told.** A sparse sketch can't have much contrast, so the
other layer is paled to match it. With only a few dots on one pad, the other picture all but
disappears, and is too faint for a canvas's 256 levels to keep the balance exactly.

A notice appears beside her blend when its layers' contrast is under 0.04 of the range from ink to
paper, where the best is 0.15. It names the pad whose layer strays farthest from the middle tone,
since that one has packed the same contrast into the least room, and tells her to draw more there. It
describes the blend that's on the screen, so a slider can bring it or take it away. A screen reader
announces it, it moves nothing, and she can still show and download the blend.

- Proved: a pad is picked for the notice when the blend's fine layer is under that contrast, and never
  otherwise.
- Only tested: which pad that is, and the notice itself. It's marked as a status for screen readers,
  but none has been tried.

**A flipping size is reported only if both answers were given within the tested range.**

- Proved: a size is found only if she saw the coarse animal at some smaller size and the fine one at
  some larger size, all between 40 and 320 pixels. Most of her answers on each side of it agree with
  it, and so do at least 70% of the two sides together.
- Proved: the verdict says that she saw the same layer every time if she did, and never otherwise.
- Only tested: that a size is found when there is one, and its value, which is the Spearman-Kärber
  estimate. All 117,649 tallies that a run can end in are compared with a plain version of the rule.
  Guessing seldom gets a size, and going by the animal or by one button never does.

**Her flip belongs to her screen.** A result with a size says that it holds for this screen, from where
she sat. That's only tested.

**Once she has a flip, playing again never takes her back to a guess.** Her blend is tuned by her most
recent run that found a size, however many runs without one follow, and across reloads. The tuner says
when that's an earlier run. The result screen shows her latest run alone. Any size that's shown or
tuned by as hers comes from one whole, balanced run in which she gave both answers.

- Proved: the page chooses between her latest run and an earlier one that it has kept. It takes the
  latest run's size if there is one, and otherwise the kept run's. That size is from one whole run with
  both answers, and there's none only if neither run found one.
- Checked when it's loaded: that the kept run is still balanced. If it isn't, it's ignored, and damage
  to one of the two runs spares the other.
- Only tested: saving and loading the two, also from older versions of the page and from other tabs,
  and that the tuner uses that size. If storage has no room to keep her flip, a run without one is
  shown but isn't saved over it, which slow/nearly_full.py checks.

**Once she moves either slider, both outlast a reload as she saw them, in any window.** Moving one never
changes a value that's already saved for the other, except to save a later move of her own that had
failed. Until she moves one, each has its default: 18 cm and 3.0 m, or 7 cm and 1.5 m in a window under
600 pixels wide. So does one whose saved value is damaged or out of range. Moving one isn't a step for
Undo. A half-played run ends at a reload. All of that is only tested.

**The tuner, the poster and the download agree on the width, the distance and whether it's a guess.**
The download has her width as its printed size, so printing it at actual size gives that width. When
the tuning is a guess, the poster says so, and the file's name ends in "-guess.png". The poster fills
the window whatever width she chose, since a page can't know how large a screen is, so there she has
to measure. Its background covers the window, with no scroll bar beside it.

- Proved: the printed size is worked out as closely as a PNG allows, to the nearest pixel per meter.
- Only tested: writing that into the file, and all the rest. slow/scroll_bar.py checks the scroll bar.
  Nothing has been put through a printer.

**What she makes isn't lost.** A saved photo leaves the pads only by Clear, Undo, Redo or a new backing.
Backings, which way they face, pins and the switch are saved in one piece with her strokes, so if
there's no room, she's told and what was saved before is whole.

- Proved: Undo and Redo aside, only Clear deletes strokes from a picture in which her pen or brush shows.
  That includes the eraser's strokes, but doesn't cover a backing on which she has only erased.
- Proved: Undo and Redo aside, only Clear or a new backing takes a backing away. Swap carries backing,
  strokes and pins together.
- Only tested: that a new stroke or backing is added at all, telling whether her pen or brush shows,
  Undo, and that one tab doesn't erase another's work, even after a save has failed, which
  slow/two_tabs.py tries with real storage. Two tabs that save within about a tenth of a second can
  still lose a change.
- Checked by the compiler: that every save goes through the one piece of code that handles a failed one.
- Tested only by hand: that her sketches and photos outlast a killed browser. A test checks that her
  sketches and her run are in the storage that's meant to. What older versions of the page saved is
  read until there's something newer, and opens with pins off if it's from before them. What was saved
  before Mirror opens the same way round, and a test checks that its download is the same.
- A limit: Undo goes back 200 steps, and never past a reload or a change to the pads in another tab.
- A limit: saved work wins. When another tab saves the pads, a tab with unsaved changes to them takes
  up what was saved. It drops its own, even a photo, and tells her so. An unsaved slider or result gives
  way too, with no notice, and an unsaved run never replaces a newer flip.
- A limit: a tab that's still running an older page drops what it doesn't know when it saves. One from
  before backings drops them, and the pins. One from before Mirror shows and saves a mirrored backing
  the way it came, under strokes and pins that stay mirrored. One from before backings arrived whole
  shows and saves all her erasing as holes in the backing.

**She can always see when her work isn't saved.** For as long as the pads are unsaved, words under each
pad say so. They can't be dismissed, cover nothing and move nothing, and they go when a later change is
saved, or when she undoes all that's unsaved. The result of an unsaved run says so too, and so does the
tuner if a reload would change a slider or her flip. That's only tested.

**Nothing is sent anywhere, so a photo never leaves her browser.** The compiler checks that none of the
page's code uses the network. That doesn't cover its style sheets or index.html.

## What the page shows

This is only tested, in Chromium. The tests compare a dozen pixels of each blend or portrait on the
page with the picture that its caption names, and every pixel of a download. They play whole runs by
reading the canvas. One is on a screen with three pixels to each CSS pixel, where a glimpse
has to use them all, up to the blend's own 720. Another is in a window that's narrower than the
largest glimpse, which has to keep its size.

In nine shapes of window, from a phone on its side to a laptop, each glimpse, its answers, the result's
heading and the poster have to be wholly in view. A window under 320 pixels either way crops the
largest glimpse.

The page makes its pictures by itself when its worker can't be loaded. No page test can block the
worker, so slow/no_worker.py does, and compares all six creatures' blends, the example's and a photo's
with the worker's own.

## How far to trust the tuning

A blend's *cutoff* is the fineness of detail that divides its blur from its lines, counted in cycles of
light and dark across the picture. Her flipping size tells at what fineness her eye flips. The tuning
picks the cutoff that looks just that fine at the width and the distance that she asks for.

- Proved: the creatures' blends are asked for with the cutoff that the tuning assumes, and her own with
  the cutoff that a tuning picked. That one stays between 8 and 36 cycles, and she's given a different
  distance than she asked for only at those two limits.
- Only tested: that the filters divide at the cutoff that's asked for, which is measured in the finished
  pictures to within 5%.
- Only tested: that the cutoff is right for its distance, and that the page blends by the same tuning
  whose distance it shows. After a change, the old blend stays on the screen for the moment that it
  takes to make the new one, which has been up to a second, and a download waits.

The distance is an estimate, and hasn't been tried on people. It assumes that she sat at the usual
distance for her screen with the page not zoomed, that her friend sees as she does, and that sketches
flip as the creatures do. With no flip of her own, the page uses 110 pixels, and calls the result a
guess. A sparse near picture hides the far one less well than a busy one does.

A glimpse is shrunk to the screen's pixels, which takes lines away before her eye can. At 90 pixels
wide, the lines have 0.3 of the blur's contrast on a plain monitor, and 0.7 on a phone with three
pixels to each of those. So one eye may get different sizes on different screens, and the tuning
doesn't allow for it.

## The code

| In site/src | What's there |
|-|-|
| rules/ | The animals, a run of glimpses, finding the flip, which run to tune by, and tuning |
| picture/ | Drawings, the pictures under them, their alignment, the rasterizer, the filters, the blend and its printed size |
| creatures/ | An engraver's tools, and the six portraits that are made with them |
| studio/ | The player's sketches, pins and photos, the changes that she can make to them and undo, and the state of their blend |
| views/ | The three screens and their parts, each with its style sheet |
| session.stet, menagerie.stet | The state of a run, her saved runs, and the creatures' pictures |
| shelf.stet | Saving, and what becomes of a value that can't be saved |
| press.stet | The heavy work, which is built as Wasm |
| looking.tests, picture/measuring.tests, views/png.tests, views/photos.tests | The tests' helpers, which read a canvas, measure a blend, read a download and write a photo |

Of Stet's parts, it uses the look, icons, tabs, dialog, menus, toasts, tooltips, shortcuts, uploads'
button and drop zone, and extra/undo. It leaves uploads' list, since nothing is sent, extra/data_table,
since the answers are a chart and there's no table, and extra/zoomable, since a photo is placed by its
pins, and a blend is never panned or magnified, and has to be shrunk by our own filter so that its
lines don't alias. Where the layout gives a picture less room than it asks for, the browser shrinks it
the rest of the way, but never a glimpse.
