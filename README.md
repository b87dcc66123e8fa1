# Eagle Near, Lion Far

This page makes pictures that hold one animal in their fine lines and another in their blur, so that
you see one up close and the other from afar. It has three rooms.

- In **Look**, you choose one of three pairs of creatures, and walk away from their blend.
- In **Find your flip**, you glimpse 36 blends, from 40 to 320 pixels wide, for 400 ms each. You
  name the animal that you saw, by its button or by ← and →, and the page finds the size at which
  your reading flips. "I blinked" shows a glimpse again, and it still counts once. Leaving the tab
  pauses the glimpses.
- In **Draw your own**, you blend two pictures of your own, tuned to flip as a friend walks
  backward.

## Starting it

The page is written in Stet. Run the first of these commands in this folder, and open the address.

    stet run --watch    # serves it at http://127.0.0.1:8080
    stet prove          # proves the claims
    stet test           # runs the tests, some of them in Chromium
    stet release        # writes the site to site/dist

## Making a blend

1. Open "Draw your own".
2. Above the near pad, "Seen up close", press "Creature" and choose "Eagle".
3. Above the far pad, "Seen from afar", press "Creature" and choose "Lion".
4. Set the picture's width to 20 cm, and your friend's distance to 4 m. The page says "It should
   flip at about 4.0 m."
5. Press "Download". You get blend-20cm-flips-at-4.0m-guess.png, which is 900 pixels wide, at 4,500
   pixels to the meter, so it prints 20 cm wide.

The name says "guess" until you've found your own flip. "Show a friend" puts the same blend on a
poster that fills the window.

You can also draw on either pad, or put a photo on it and drag its two pins onto the eyes. "Try an
example" fills the pads that have no photo, no creature and no ink showing, and isn't offered if
there's no such pad. To draw by keyboard, tab to a pad. The arrows move the pen or a pin, Space
makes a dot, and Enter makes a line.

## The rules

A blend's *fine* layer is the near picture's lines, and its *coarse* layer is the far picture's
blur. Its *cutoff* is the fineness of detail that divides the two, in cycles of light and dark
across the picture. A *run* is one game of 36 glimpses. A *backing* is a photo or a creature on a
pad. "She" is the player.

The proofs cover what the page works out. **Whatever isn't called proved or checked below is only
tested.** That always includes reading her pointer, keys and files, saving and loading, turning a
sketch into a drawing and a drawing into pixels, and what reaches the screen or a download. The
first three rules are SPEC.md's.

### Each animal serves as the fine layer and the coarse layer equally often

It's proved that in every run, each animal is fine once and coarse once at each size, that an answer
is recorded as the layer that the named animal was in, and that only a whole run gets a verdict.
It's also proved that an animal's blend has its own drawing as the near one, and its partner's as
the far one. It's only tested which drawing is which animal's, and that the filters take the near
one's lines and the far one's blur.

### Pairs are aligned and balanced for contrast before blending

Each drawing has two anchor points. A creature's are its pupils, and a sketch's are its pins. With
pins off, they come from the square around its ink, so two sketches get the same center and size.
Lines are scaled with their picture, but a pen line on the near pad gets at most one and a half
times as thick.

It's proved that a drawing is slid and scaled, without being stretched, until its anchors lie where
the other's do. The anchors' places and the lines' widths are only tested.

The balance is checked on every blend, and it's proved that no pair of layers gets around that
check. At full size, the layers' root-mean-square contrasts agree to a thousandth, and clipping the
tones that lie beyond ink or paper changes them by at most a twentieth in all. It's proved that
every pixel is the middle tone plus both layers at full strength, clipped in that way. The filters
and the measuring are only tested. In the finished picture, tests find at most one pixel in a
hundred clipped, and a balance within 2% for the creatures and 5% for sample sketches and backings.

### A flipping size is reported only if she has given both answers within the tested range

It's proved that a size is found only if she saw the coarse animal at some smaller size and the fine
one at some larger size, all between 40 and 320 pixels. Most of her answers on each side agree with
it, and so do at least 70% of the two sides together. It's also proved that the verdict says that
she saw one layer every time just when she did.

Finding the size, by the Spearman-Kärber estimate, is only tested, on all 117,649 tallies that a run
can end in. Guessing seldom gets a size, and going by the animal or by one button never does. The
result says that its size holds for this screen, from where she sat.

### Her blend is tuned by her latest run that found a size

Playing again never takes her back to a guess. The result screen shows her latest run alone, and the
tuner says when it goes by an earlier one. With no flip, it uses 110 pixels, and calls that a guess.
It picks the cutoff that looks as fine, at her width and distance, as the glimpses' did at her flip.

It's proved that her latest run's size is taken if it has one, and otherwise the kept run's, and
that the size comes from one whole run with both answers. It's also proved that the creatures'
blends are asked for with the cutoff that the tuning assumes, and her own with one that a tuning
picked. That lies between 8 and 36 cycles, and only at those two limits is she given another
distance than she asked for. It's only tested that the tuner uses her size, that the cutoff is right
for the distance that's shown, and that the filters divide within 5% of it.

### The tuner, the poster and the download agree

They have the same width and distance, and each says when that's a guess. The download's printed
size is her width, and it waits for a blend that's still being made. The poster covers the window,
with no scroll bar. Until she moves a slider, the two stand at 18 cm and 3.0 m, or at 7 cm and 1.5 m
in a window under 600 pixels wide.

It's proved that the printed size is worked out to the nearest pixel per meter. Writing it into the
file is only tested.

### She's told when a pad has too little on it

If a picture is empty, flat, erased or cropped away, there's no blend, and the page names that pad.
With pins off, a pad with no ink just gets the invitation to draw.

A sparse sketch has little contrast, so the other layer is paled to match it. When the blend on the
screen has a contrast under 0.04 of the range from ink to paper, where the best is 0.15, a notice
tells her to draw more on the pad whose layer strays farthest from the middle tone. The notice is
marked for screen readers and moves nothing, and she can still show and download the blend.

It's proved that a pad is picked just when the fine layer is under that contrast. The choice of pad
and the notice itself are only tested.

### A pad has at most one backing, which arrives whole

A new backing replaces the old one, puts that pad's pins back at their start, and turns pins on.
They can't go off while either pad has a backing, and stay on once it's cleared. A backing arrives
the right way round, under just the ink that was showing. Earlier erasing still hides the ink that
it hid, and only later erasing paints paper on the backing.

A photo appears centered, gray and upright, with paper where it was transparent, and is kept as a
JPEG of 1,200 pixels on its longer side. It can be any picture that the browser reads, except an
SVG. Of several files, only the first is taken. One that can't be read gets a notice, and changes
nothing.

Where a backing doesn't fill the blend, its edge fades to the mean tone of its rim, over 12% of the
blend's width or a quarter of a small backing's shorter side. Ink beside it still shows, and the
eraser leaves no mark there. With a backing on the near pad, the layers are as close together as the
creatures' are, so an eagle and a lion make the griffin of Look at the same tuning.

It's proved that a new backing is marked as the right way round and moves no stroke, that it marks
all her erasing on that pad as older than itself, and that adding a stroke leaves that mark alone.
It's also proved that, Undo and Redo aside, only the "Line up by pins" switch turns pins off, and
that it changes neither pad. Painting by those marks is only tested. Whenever sketches are made or
loaded, it's checked that pins are on if there's a backing.

### How long a photo takes to read never changes what ends up on the pads

While it's being read, its pad says so, and the old blend stays. What she does meanwhile shows at
once, and the pads end as they would have if it had been read at once. All of that is only tested.

### With pins on, what's under each pin meets at one spot in the blend

A pin is dragged by its numbered head, which stands off from its point, so a stroke can begin at the
point and pass under the head. The pins stay on the pad, at least 5% of its width apart, which is
checked whenever they're made or loaded.

It's proved that lining up gives every stroke, and a backing's top corners, the same turn, slide and
scale, which brings the pins to their starting places without stretching or mirroring. It's also
proved that moving a pin changes no stroke, and that working out where it stops never moves the
other pin. It's only tested that each pad is lined up by its own pins, that a backing's pixels
follow its corners, and where a pin stops.

### Mirror reverses one pad's picture left for right

It's proved that on a pad with anything on it, every stroke and both pins go straight across the
middle, whether pins are on or off, and that the pins trade numbers, so that 1 is still on the left
eye. The backing is only marked as reversed, so a photo loses nothing. It's also proved that
mirroring twice gives back exactly what she had, and that the other pad and the switch never change.

It's only tested that the picture then faces the right way, that what she draws afterward appears
where she draws it, and that the example arrives the right way round. The button is disabled on a
pad with no strokes and no backing.

### A picture leaves the pads only when she takes it away

It's proved that, Undo and Redo aside, only Clear deletes strokes from a picture in which her pen or
brush shows, and only Clear or a new backing takes a backing away. That covers the eraser's strokes
too, but not on a backing on which she has only erased. It's also proved that Swap carries a
backing, its strokes and its pins together.

Each change to the pads is one step for Undo. That includes a drag of a pin, a press of an arrow key
on one however long it's held, and a Mirror that looks the same both ways. Moving a slider isn't a
step. Undo is only tested, and so are adding a stroke or a backing, and telling whether her ink
shows.

### Her work is saved in her browser, and she's told when it isn't

- The pads are saved in one piece, with their backings, pins and switch, so a failed save leaves the
  one before it whole. What she does while a photo is being read is saved when the photo is there.
- Her latest finished run is saved, and so is her latest that found a size. If there's no room to
  keep her flip, a run without one is shown, but isn't saved over it.
- Moving either slider saves both as she sees them, for any window. It never changes the other's
  saved value, except to save a later move of hers that had failed.
- For as long as the pads are unsaved, words under each say so. They can't be dismissed, and they
  cover and move nothing. The result of an unsaved run says so too, and so does the tuner if a
  reload would change a slider or her flip.
- One tab doesn't erase what another has saved, even after a save has failed. A tab takes up the
  pads that another saves, and a photo that it's reading goes on top of them, with her later steps.
- What an older version of the page saved opens as it did there, until there's something newer. A
  backing keeps any holes that old erasing made, until she chooses one again.
- A saved run that's damaged or unbalanced is ignored, which spares the other. A slider whose saved
  value is damaged or out of range has its default.

The compiler checks that every save goes through shelf.stet, which handles a failed one. A run's
balance is checked when it's loaded. That her sketches outlast a killed browser has been tried only
by hand, and the rest is only tested.

### Nothing is sent anywhere

A photo never leaves her browser. The compiler checks that none of the page's code uses the network,
which doesn't cover its style sheets or index.html.

## Limits

**The distance is an estimate.**

- It hasn't been tried on people. It assumes that she sat at the usual distance with the page not
  zoomed, that her friend sees as she does, and that sketches flip as the creatures do. A sparse
  near picture hides the far one less well than a busy one does.
- One eye may get different sizes on different screens. At 90 pixels wide, a glimpse's lines have
  0.3 of its blur's contrast on a plain monitor, and 0.7 on a phone with three pixels to each of
  those, and the tuning doesn't allow for that.
- A page can't know how large a screen is, so she has to measure the poster's width herself.

**Some work can be lost.**

- A reload ends a half-played run. Undo goes back 200 steps, and never past a reload or a change to
  the pads in another tab.
- When another tab saves the pads, this one drops its unsaved changes to them, even a photo, and
  tells her so. It does the same with a photo that's being read, and her later steps, if they would
  clear or replace something that the other tab changed. An unsaved slider or result gives way with
  no notice, and an unsaved run never replaces a newer flip.
- Two tabs that save at nearly the same time can lose a change. With a grainy photo on each pad, one
  was lost that came nearly half a second after the other's.
- Damaged sketches open as empty pads, with no notice.
- A tab that's still running an older page drops what it doesn't know when it saves. Depending on
  its age, it drops backings and pins, turns a mirrored backing back under strokes and pins that
  stay mirrored, or makes all her erasing into holes in the backing.

**Drawing and blending have rough edges.**

- After a change, the old blend stays on the screen until the new one is made. That usually takes up
  to a second, but on a heavily erased, enlarged pad, the poster shows the old blend for about five.
- What she fills in with the pen on the near pad comes apart when it's enlarged.
- With only a few dots on one pad, the other picture all but disappears, and is too faint for a
  canvas's 256 levels to keep the balance exactly.
- A double click on a creature in the menu leaves a dot on the pad.
- After Mirror, the keyboard's line starts where her last mark used to be.
- Until a file turns out to be unreadable, the pins, their switch and Redo look as they would with a
  photo. A pin that she moves then stays where she saw it go.
- A window under 320 pixels either way crops the largest glimpse.

**It has been tried only in Chromium,** and with no printer or screen reader. Stet's pages are
experimental.

## The code

| In site/src | What's there |
|-|-|
| rules/ | The animals, a run, finding the flip, which run to tune by, and tuning |
| picture/ | Drawings, their alignment, the rasterizer, the filters, the blend and its printed size |
| creatures/ | An engraver's tools, and the six portraits that are made with them |
| studio/ | Her sketches, the changes that she can make and undo, their tracing, the sliders and her blend |
| views/ | The three rooms and their parts, each with its style sheet |
| session.stet, logbook.stet | The run that's being played, and the two that are kept |
| shelf.stet | Saving, and what becomes of a value that can't be saved |
| press.stet, menagerie.stet | The heavy work, which is built as Wasm, and the creatures' pictures |
| helpers/ | The page tests' helpers, one file to a job |

The page tests compare a dozen pixels of each picture with the one that its caption names, and every
pixel of a download. They play whole runs by reading the canvas, where a glimpse has to keep its
size and use all of the screen's pixels, up to the blend's own 720. In nine shapes of window, each
glimpse, its answers, the result's heading and the poster have to be wholly in view.

The scripts in slow/ need Python and Chromium, and have to be run by hand. They try very large
photos, a slow reading, real storage in one tab and in two, and the poster's scroll bar. One checks
that the page makes the same pictures when its worker can't be loaded.

Of Stet's parts, the page uses the look, icons, tabs, dialog, menus, toasts, tooltips, shortcuts,
uploads' button and drop zone, and extra/undo. It leaves uploads' list, since nothing is sent, and
extra/data_table, since the answers are a chart. It leaves extra/zoomable, since a photo is placed
by its pins, and a blend is never panned or magnified, and has to be shrunk by our own filter so
that its lines don't alias. Where the layout gives a picture less room than it asks for, the browser
shrinks it the rest of the way, but never a glimpse.
