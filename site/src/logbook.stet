// The two runs of hers that are kept in the browser: the latest that she finished, and the latest
// that found a flip. They're often the same run.
import json { Json }
import storage
import ./rules/basis
import ./rules/flip
import ./rules/run { Run }
import ./shelf { shelf }

const latest_key = "eagle-lion-run"
const flip_key = "eagle-lion-flip"

data Entry { run: Run? = none }
Entry is Json

// Each has a slot of its own, so that damage to one spares the other.
live latest_slot = storage.slot(latest_key, Entry {}, area: :unsent)
live flip_slot = storage.slot(flip_key, Entry {}, area: :unsent)

live latest_shelf = shelf(@latest_slot, latest_key, Entry {})

// A flip that another tab saves is newer than any run that's unsaved here.
live flip_shelf =
  shelf(@flip_slot, flip_key, Entry {}, on.outside_change: @latest_shelf.drop_unsaved())

// Older versions of the page saved one run, here. Any saved flip is at least as new as that.
live legacy_slot = storage.slot(latest_key, Entry {})
live legacy_run = if @flip_shelf.found?.run is none { @legacy_slot.value.run } else { none }

pub live latest_run = @latest_shelf.value.run else @legacy_run
pub live latest_verdict = if @latest_run is some(run) { flip.verdict_of(run) } else { none }
pub live is_latest_unsaved = @latest_shelf.is_unsaved

// Her flip may be on either shelf, or in a run that an older version of the page saved.
live flip_run = basis.run_to_go_by(@latest_run, @flip_shelf.value.run)
pub live flip_size = basis.size_found_by(@flip_run)
pub live is_flip_from_earlier_run = @flip_size != @latest_verdict?.size()

live flip_size_after_reload = basis.size_found_by(
  basis.run_to_go_by(@latest_shelf.found?.run else @legacy_run, @flip_shelf.found?.run)
)

pub live is_flip_unsaved = @flip_size != @flip_size_after_reload

pub fn record(run: Run) {
  // This tab may have missed a run that was finished in another.
  @latest_shelf.read_again()
  @flip_shelf.read_again()
  if basis.run_to_go_by(copy run, @flip_run) is some(it) {
    @flip_shelf.set(Entry { run: it })

    // Saving this run could overwrite the only saved copy of her flip.
    if @flip_shelf.is_unsaved and it != run {
      @latest_shelf.hold(Entry { run })
      return
    }
  }

  @latest_shelf.set(Entry { run })
}
