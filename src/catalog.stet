// The one file that says what a store holds. Saving it is what commits a change.
import bytes { Bytes }
import sha256
import ./journal { Journal }
import ./plan
import ./rebuild { Built, Files }
import ./station { Station }

pub data Catalog {
  station: Station,
  journal: Journal = Journal(),
  index: List<Built> = [],  // The blocks, in order of day.
}

Catalog is Bytes { is_saved = true }

// What a change may do to the catalog. It keeps the settings and every entry, and leaves the index
// as `whole.blocks_hold_the_series` requires it, if the blocks were faithful before.
pub spec fn Catalog.may_follow(self, earlier: Catalog) -> Bool {
  @station == earlier.station
    and @journal.entries.starts_with(earlier.journal.entries)
    and plan.is_plan(@index.map(built => built.recipe), @station, @journal)
    and rebuild.are_chained(@index)
    and every files: Files {
      if rebuild.were_read(files) and earlier.is_faithful(files) { @is_faithful(files) }
    }
}

pub spec fn Catalog.is_faithful(self, files: Files) -> Bool {
  rebuild.are_faithful(@index, @station, @journal, files)
}

const digest_size = 32

// The file begins with the SHA-256 of the rest, so that damage can't pass for another offset.
pub fn Catalog.encode(self) -> List<u8> {
  body = bytes.encode(self)
  concat([sha256.sha256(body), body])
}

pub fn decode(file: [u8]) -> Catalog? {
  body = try file.slice(digest_size, file.size)
  if sha256.sha256(body)[..] != file[..digest_size] { return none }
  bytes.try_decode<Catalog>(body)
}

test "a catalog reads back, unless it's damaged" (catalog: Catalog, position: u16) {
  var file = catalog.encode()
  expect decode(file) == catalog
  at = Int(position) % file.size
  expect decode(file[..at]) is none
  file[at] ^= 1
  expect decode(file) is none
}
