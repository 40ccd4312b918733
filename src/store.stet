// The files of a store, which is a folder:
//
//     catalog               the station and the journal
//     sealed/SHA256.csv     each delivered file, byte for byte
//
// A change writes its new files first, and then replaces the catalog, so a crash leaves the old
// state or the new.
import codec
import io
import sha256
import ./catalog { Catalog }
import ./journal { Digest, Entry, Recorded }
import ./station { Station }

pub type Problem = no_store | other_settings | lost_catalog | damaged_catalog

pub Problem is Shown {
  fn text(self) -> Text {
    match self {
      :no_store => "there's no store there. Make one with init"
      :other_settings => "there's a store there already, with other settings"
      :lost_catalog => "that folder has a store's files, but no catalog"
      :damaged_catalog => "the catalog is damaged, or is from a newer version"
    }
  }
}

pub type Access = reading | writing

// An open store. It keeps out writers, or everyone if it's open for writing, until it's dropped.
pub type Store { folder: Path, lock: io.Lock, pub readonly catalog: Catalog }

// Does nothing if the store is there already with the same settings.
pub fn create(folder: Path, station: Station) {
  io.make_folders(folder)
  _lock = io.lock("{folder}/")
  existing = load_catalog(folder)
  if existing is some(had) and had.station != station { fail Problem.other_settings }
  if existing is none and io.exists("{folder}/sealed") { fail Problem.lost_catalog }
  io.sync_parent(folder)
  save_catalog(folder, existing else Catalog { station })
}

pub fn open(folder: Path, access: Access) -> Store {
  lock = io.lock("{folder}/", shared: access is :reading) catch io.Error { reason: :missing, .. } {
    fail Problem.no_store
  }

  catalog = load_catalog(folder) else fail Problem.no_store
  Store { folder, lock, catalog }
}

fn load_catalog(folder: Path) -> Catalog? {
  file = io.read("{folder}/catalog") catch io.Error { reason: :missing, .. } { return none }
  catalog.decode(file) else fail Problem.damaged_catalog
}

fn save_catalog(folder: Path, saved: Catalog) { io.save("{folder}/catalog", saved.encode()) }

pub fn sealed_name(digest: Digest) -> Text { "{codec.hex(digest)}.csv" }

// Keeps a file under a name that only these bytes can have. So sealing one again can't change it,
// and mends it if it was damaged.
pub fn Store.seal(self, contents: [u8]) -> Digest {
  digest = sha256.sha256(contents)
  io.make_folders("{@folder}/sealed")
  io.save("{@folder}/sealed/{sealed_name(digest)}", contents)
  digest
}

// Adds an entry to the journal. A delivery's file has to be sealed first.
pub fn Store.record(take self, entry: Entry) -> Recorded {
  var next = copy @catalog
  recorded = next.journal.record(entry)
  save_catalog(@folder, next)
  recorded
}
