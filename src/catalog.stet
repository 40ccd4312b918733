// The one file that says what a store holds. Saving it is what commits a change.
import bytes { Bytes }
import sha256
import ./journal { Journal }
import ./rebuild { Built, Files }
import ./station { Station }
import ./whole

pub data Catalog {
  station: Station,
  journal: Journal = Journal(),
  index: List<Built> = [],  // The blocks, in order of day.
}

Catalog is Bytes { is_saved = true }

// What a change may do to the catalog. It keeps the settings and every entry. Blocks that were
// faithful stay so, as the next change needs, and they hold the series of the new journal.
pub spec fn Catalog.may_follow(self, earlier: Catalog) -> Bool {
  @station == earlier.station
    and @journal.entries.starts_with(earlier.journal.entries)
    and every files: Files {
      if rebuild.were_read(files) and earlier.is_faithful(files) {
        @is_faithful(files)
          and if whole.spans_are_true(@station, @journal, files) {
            whole.is_the_series(@index, @station, @journal, files)
          }
      }
    }
}

pub spec fn Catalog.is_faithful(self, files: Files) -> Bool {
  rebuild.are_faithful(@index, @station, @journal, files)
}

const digest_size = 32

// The file begins with the SHA-256 of the rest, so that damage can't pass for another offset.
pub fn Catalog.encode(self) -> List<u8> {
  claim decode(result) == self

  body = bytes.encode(self)
  concat([sha256.sha256(body), body])
}

pub fn decode(file: [u8]) -> Catalog? {
  body = try file.slice(digest_size, file.size)
  if sha256.sha256(body)[..] != file[..digest_size] { return none }
  bytes.try_decode<Catalog>(body)
}

test "a catalog reads back, unless it's damaged" (catalog: Catalog, position: u16) {
  var file = catalog.encode()
  expect decode(file) == catalog
  at = Int(position) % file.size
  expect decode(file[..at]) is none
  file[at] ^= 1
  expect decode(file) is none
}
