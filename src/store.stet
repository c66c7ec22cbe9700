// Keeps the docket in a folder. It's one file that's replaced whole, so after a crash the reviews,
// the places in the feeds and the outbox always agree.
import bytes
import error
import io
import ./docket { Docket }

// Keeps other workers out of the folder until the result is dropped.
pub fn lock(folder: Path) -> io.Lock {
  io.make_folders(folder)
  io.lock("{folder}/lock", 0s) catch io.Error { reason: :busy, .. } {
    fail error.other("another worker is using {folder}")
  }
}

// Returns none if nothing has been saved there.
pub fn load(folder: Path) -> Docket? {
  saved = io.read("{folder}/docket") catch io.Error { reason: :missing, .. } { return none }
  bytes.try_decode<Docket>(saved)
    else fail error.other("the docket in {folder} is damaged, or from a newer version")
}

// It saves even while the worker is stopping.
pub fn save(folder: Path, state: Docket) {
  as_cleanup(() => io.save("{folder}/docket", bytes.encode(state)))
}

// A restart finds the docket exactly as it was saved.
claim every state: Docket { bytes.try_decode<Docket>(bytes.encode(state)) == state }
