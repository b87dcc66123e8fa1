// The pixels of the two pads' backings, which are made once for each and not at every stroke.
import worker
import ../picture/backdrop { Gray }
import ../press
import ./desk
import ./photo
import ./sketch { Backing, Side }
import ./tracing { BackingPixels }

// This stands in for a saved photo that's damaged, so that she's told its pad has nothing to show.
const bare_paper = Gray { width: 1, height: 1, levels: [255] }

data Unpacked { backing: Backing, pixels: Frozen<Gray> }

var unpacked = List<Unpacked>()

live wanted = Side.all.filter_map(side => desk.sketches.on(side).backing)

pub live pixels = BackingPixels {
  near: pixels_of(desk.sketches.near.backing, @unpacked),
  far: pixels_of(desk.sketches.far.backing, @unpacked),
}

// A photo that's being read has no pixels, so this waits for that too.
pub live is_ready = @wanted.all(backing => pixels_of(backing, @unpacked) is not none)

fn pixels_of(backing: Backing?, known: [Unpacked]) -> Frozen<Gray>? {
  known.first_where(it => it.backing == backing)?.pixels
}

task unpack {
  restart on @wanted

  backings = copy @wanted
  @unpacked.retain(it => backings.has(it.backing))
  for backing in backings {
    if pixels_of(backing, @unpacked) is not none { continue }
    gray = match backing {
      :creature(animal) =>
        await worker.run(() => press.backing_of(animal)) else press.backing_of(animal)
      :photo(it) => await photo.pixels_of(it) else bare_paper
      :being_read(_) => continue
    }

    @unpacked.push(Unpacked { backing, pixels: Frozen.of(gray) })
  }
}
