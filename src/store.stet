// Keeps the docket in a folder. It's one file that's replaced whole, so after a crash the reviews,
// the places in the feeds and the outbox always agree.
//
// Comments and tests count the versions of the program by what they saved. All of these still open.
// 1. It saved dates without times, and no list of an agency's referrals. See review_v1.stet.
// 2. It added the times of plans, questions and answers. See review_v2.stet.
// 3. It added the times of receipts and decisions, past weekends, and the heading and checksum.
// 4. It added notices, unreferred parts and stray answers.
// 5. It added what each agency has been told about its deadline.
// 6. It added `refer`, with rounds and the agencies that each part went to. Today's layout is this.
import bytes
import crc
import error
import io
import ./docket { Docket }

// The file has this, then a CRC-32 of the docket's bytes, and then those bytes.
const heading = "referrals docket\n"

// Keeps other workers out of the folder until the result is dropped.
pub fn lock(folder: Path) -> io.Lock {
  io.make_folders(folder)
  held = io.lock("{folder}/lock", 0s) catch io.Error { reason: :busy, .. } {
    fail error.other("another worker is using {folder}")
  }

  // The last worker may have died partway through a save, which a power cut could still undo.
  io.sync(folder)
  held
}

// Returns none if nothing has been saved there.
pub fn load(folder: Path) -> Docket? {
  saved = io.read("{folder}/docket") catch io.Error { reason: :missing, .. } { return none }
  decode(saved) else fail error.other("the docket in {folder} is damaged, or from a newer version")
}

// It saves even while the worker is stopping.
pub fn save(folder: Path, state: Docket) {
  as_cleanup(() => io.save("{folder}/docket", encode(state)))
}

fn encode(state: Docket) -> List<u8> {
  body = bytes.encode(state)
  concat([heading, crc.crc32(0, body).le_bytes(), body])
}

fn decode(file: [u8]) -> Docket? {
  // The first two versions saved the docket's bytes alone.
  rest = file.strip_prefix(heading) else return bytes.try_decode<Docket>(file)
  checksum = try rest.le32(0)
  body = rest[4..]
  if checksum == crc.crc32(0, body) { bytes.try_decode<Docket>(body) } else { none }
}

// A restart finds the docket exactly as it was saved.
claim every state: Docket { decode(encode(state)) == state }
