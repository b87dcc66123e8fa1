# Eagle Near, Lion Far

Pictures that hold one animal in their fine lines and another in their blur. The page engraves six
creatures, blends them in three pairs, and finds the size at which your reading flips.

- **Look.** Choose a pair, swap its layers, and walk away from it, with the slider or on foot.
- **Find your flip.** Glimpse 36 blends, from 40 to 320 pixels wide, for 400 ms each. Name the animal
  that you saw, by its button or by ← and →. "I blinked" shows a glimpse again, and it still counts
  once. Leaving the tab pauses the run, and reloading ends it.
- **Draw your own.** Draw a near picture and a far one, say how wide the blend will be and where it
  should flip, and then show it to a friend or download it.

Your last finished run and your sketches are kept in your browser, and nothing is sent anywhere.

It's written in Stet, whose pages are experimental. It has been tried only in Chromium.

    stet run --watch    # serves it at http://127.0.0.1:8080
    stet prove          # proves the claims
    stet test           # runs the tests, some of them in Chromium
    stet release        # writes the site to site/dist

## The rules

**Each animal is the fine layer and the coarse layer equally often.**

- Proved: in every run, each animal is fine once and coarse once at each size. An answer is recorded
  as the layer that the named animal was in. A run gets a verdict only when it's whole.
- Only tested: that the canvas shows what the run says. A test plays a run by reading its pixels.

**Pairs are aligned, and balanced for contrast, before they're blended.**

- Proved: both drawings of a blend have the same two anchor points by the time they become pixels,
  and aligning a drawing carries its anchors onto those points.
- Only tested: that the anchors are in the right place. A creature's are its pupils. A sketch's come
  from the square around its ink, so two sketches get the same center and size.
- Checked on every blend: the two layers' root-mean-square contrasts agree to a thousandth. It's
  proved that no blend gets around that check. A blank sketch gives no blend.
- Only tested: the filters, the measure of contrast, and that adding the layers clips at most one
  pixel in a hundred. The balance is that of the full-size picture, since fading the fine layer is
  just what shrinking is meant to do.

**A flipping size is reported only if both answers were given within the tested range.**

- Proved: a size is found only if the player named both layers. It lies between 40 and 320 pixels,
  and she saw the coarse animal at some smaller size and the fine one at some larger size.
- Only tested: that a size is found when there is one, its value, and what the page says about it.
  It's the Spearman-Kärber estimate. The page also withholds it unless most answers on each side of
  it agree, and 70% overall, so that guessing or always pressing one button seldom or never gets one.

## How far to trust the tuning

Her flipping size gives a number of cycles per degree of vision, and her own blend is divided into
coarse and fine at that number, as seen from the distance that she asks for. It's proved that the
division stays between 8 and 36 cycles across the picture. If that moves the distance, the page says
where to. The geometry is only tested.

The distance is an estimate, and hasn't been tried on people. It assumes that she sat at the usual
distance for her screen, that her friend sees as she does, and that sketches flip as the creatures
do. With no flip of her own, the page uses 110 pixels, and calls the result a guess. A sparse near
picture hides the far one less well than a busy one does.

## The code

| In site/src | What's there |
|-|-|
| rules/ | The animals, a run of glimpses, finding the flip, and tuning |
| picture/ | Drawings, their alignment, the rasterizer, the filters and the blend |
| creatures/ | An engraver's tools, and the six portraits that are made with them |
| studio/ | The player's sketches, and the state of their blend |
| views/ | The three screens and their parts, each with its style sheet |
| session.stet, menagerie.stet | The state of a run, and of the creatures' pictures |
| press.stet | The heavy work, which is built as Wasm |

Of Stet's parts, it uses the look, icons, tabs, dialog, shortcuts and extra/undo. It leaves
extra/data_table, since the answers are a chart and there's no table, and extra/zoomable, since a
blend is never panned or magnified, and has to be shrunk by our own filter so that its lines don't
alias.
