// The files of a store, which is a folder:
//
//     catalog               the station, the journal and the index of blocks
//     sealed/SHA256.csv     each delivered file, byte for byte
//     blocks/DATE.HASH      a day of the series and its disputes, which can be built again
//
// A change writes its new files first, and then replaces the catalog, so a crash leaves the old
// state or the new.
//
// A command opens the folder once, and reaches every file through that handle. The path may lead to
// another store by the time of the next call, so it isn't kept.
import codec
import file_details
import file_trees
import io
import sha256
import system
import time
import ./blocks { Source }
import ./catalog { Catalog }
import ./journal { Digest, Entry, Journal, Recorded }
import ./rebuild { Built }
import ./rules
import ./station { Station }
import ./times { Day }
import ./whole

pub type Problem =
  | no_store
  | other_settings
  | lost_catalog
  | damaged_catalog
  | damaged_delivery(Int)
  | damaged_withdrawn(Int, Digest)
  | damaged_block(Day)
  | stale_index

pub Problem is Shown {
  fn text(self) -> Text {
    match self {
      :no_store => "there's no store there. Make one with init"
      :other_settings => "there's a store there already, with other settings"
      :lost_catalog => "that folder has a store's files, but no catalog"
      :damaged_catalog => "the catalog is damaged, or is from a newer version"
      :damaged_delivery(number) => "the sealed file of entry {number} is damaged or missing. "
        + "Deliver a good copy again, or withdraw it"
      // Delivering this one again would put it back in the series.
      :damaged_withdrawn(number, digest) =>
        "the sealed file of entry {number}, which is withdrawn, is damaged or missing. "
          + "Put a good copy at sealed/{sealed_name(digest)}"
      :damaged_block(day) =>
        "the block for {times.format_day(day)} is damaged or missing. Run rebuild"
      :stale_index => "the series isn't what a full rebuild gives. Run rebuild"
    }
  }
}

pub type Access = reading | writing

// An open store. It keeps out writers, or everyone if it's open for writing, until it's dropped.
pub type Store {
  folder: io.Folder,
  lock: io.Lock,
  sealed_at: Text,  // Where sealed/ and blocks/ are, below the folder.
  blocks_at: Text,
  pub readonly catalog: Catalog,
}

// Does nothing if the store is there already with the same settings.
pub fn create(path: Path, station: Station) {
  claim never uses files except [
    files.read,
    io.make_folders,
    io.sync_parent,
    io.Folder.open_to_edit,
    io.Folder.lock,
    save_catalog,
  ]
  claim before save_catalog(_, saved) {
    last load_catalog returned found and saved == (found else Catalog { station })
  }

  io.make_folders(path)
  io.sync_parent(path)
  folder = io.Folder.open_to_edit(path)
  _lock = folder.lock()
  existing = load_catalog(folder)
  if existing is some(had) and had.station != station { fail Problem.other_settings }
  if existing is none and (folder.exists("sealed") or folder.exists("blocks")) {
    fail Problem.lost_catalog
  }

  save_catalog(folder, existing else Catalog { station })
}

pub fn open(path: Path, access: Access) -> Store {
  claim before load_catalog(_) { io.Folder.lock(shared: access is :reading) returned _ }
  claim if succeeds { last load_catalog returned found and found == result.catalog }

  folder = open_folder(path, access) catch io.Error { reason: :missing, .. } {
    fail Problem.no_store
  }

  lock = folder.lock(shared: access is :reading)
  catalog = load_catalog(folder) else fail Problem.no_store
  (sealed_at, blocks_at) = (locate(folder, "sealed"), locate(folder, "blocks"))
  Store { folder, lock, sealed_at, blocks_at, catalog }
}

fn open_folder(path: Path, access: Access) -> io.Folder {
  match access {
    :reading => io.Folder.open_to_read(path)
    :writing => io.Folder.open_to_edit(path)
  }
}

// A keeper may move a part of the store within it, and leave a link. A Folder follows none itself,
// and refuses a path that leaves it.
fn locate(folder: io.Folder, name: Str) -> Text {
  if folder.stat(name)?.kind != :link { return name }
  target = system.decode_file_name(file_details.link_target_in(folder, name))

  // A shell may complete a target as ./moved/, but a Folder refuses a path with a . or an empty
  // name.
  target.trim_prefix("./").trim_suffix("/")
}

fn read_if_there(folder: io.Folder, path: Str) -> List<u8>? {
  folder.read(path) catch io.Error { reason: :missing, .. } { none }
}

fn load_catalog(folder: io.Folder) -> Catalog? {
  claim before io.Folder.read(_, path, _) { locate(_, "catalog") returned path }
  claim if succeeds {
    every io.Folder.read(_, _, _) returned file {
      result is some(found) and catalog.decode(file) == found
    }
  }

  claim if succeeds and result is not none { io.Folder.read returned _ }

  file = try read_if_there(folder, locate(folder, "catalog"))
  catalog.decode(file) else fail Problem.damaged_catalog
}

fn save_catalog(folder: io.Folder, saved: Catalog) {
  claim never uses files except [files.read, io.Folder.save]
  claim before io.Folder.save(_, path, file, _, durable) {
    locate(_, "catalog") returned path and catalog.decode(file) == saved and durable
  }

  claim if succeeds { io.Folder.save returned _ }

  folder.save(locate(folder, "catalog"), saved.encode())
}

pub fn sealed_name(digest: Digest) -> Text { "{codec.hex(digest)}.csv" }

fn Store.sealed_path(self, digest: Digest) -> Text { "{@sealed_at}/{sealed_name(digest)}" }

// Keeps a file under a name that only these bytes can have. So sealing one again can't change it,
// and mends it if it was damaged.
pub fn Store.seal(self, contents: [u8]) -> Digest {
  claim never uses files except [io.Folder.make_folders, io.Folder.save]
  claim before io.Folder.save(_, path, saved, _, _) {
    saved == contents and path == @sealed_path(sha256.sha256(contents))
  }

  claim if succeeds {
    io.Folder.save returned _ and result == sha256.sha256(contents)
  }

  digest = sha256.sha256(contents)
  @folder.make_folders(@sealed_at)
  @folder.save(@sealed_path(digest), contents)
  digest
}

// Reads a delivery's sealed file, after checking that it hasn't changed.
pub fn Store.load_delivery(self, journal: Journal, number: Int) -> List<u8> {
  claim if succeeds { sha256.sha256(result) == journal.delivery(number).digest }

  @read_sealed(journal.delivery(number).digest) else fail Problem.damaged_delivery(number)
}

// Returns the deliveries that can affect a day's block.
pub fn Store.sources_for(self, day: Day) -> List<Frozen<Source>> {
  claim if succeeds { rules.are_on_steps(result, @catalog.station.step) }

  built = @catalog.index.first_where(it => it.recipe.day == day) else return []
  Catalog { station, journal, .. } = @catalog
  built.recipe.deliveries.map(number => {
    file = @load_delivery(journal, number)
    blocks.read_source(number, journal.delivery(number), file, station.step)
  })
}

// Returns none if the file is damaged or missing.
pub fn Store.read_sealed(self, digest: Digest) -> List<u8>? {
  @read_intact(@sealed_path(digest), digest)
}

fn Store.read_intact(self, path: Str, digest: Digest) -> List<u8>? {
  claim if succeeds and result is some(file) { sha256.sha256(file) == digest }

  file = try read_if_there(@folder, path)
  if sha256.sha256(file) == digest { file } else { none }
}

// A new version of a block has a new name, so the old one is there until the catalog is replaced.
fn block_name(day: Day, digest: Digest) -> Text { "{times.format_day(day)}.{codec.hex(digest)}" }

fn is_block_name(name: Str) -> Bool {
  (date, some(hash)) = name.cut('.') else return false
  time.Date.parse(date) is not none
    and hash.size == 64
    and hash.bytes.all(digit => digit is '0'..='9' | 'a'..='f')
}

fn Store.in_blocks(self, name: Str) -> Text { "{@blocks_at}/{name}" }

fn Store.block_path(self, day: Day, digest: Digest) -> Text { @in_blocks(block_name(day, digest)) }

// Returns none if the block is damaged or missing.
pub fn Store.read_block(self, day: Day, digest: Digest) -> List<u8>? {
  @read_intact(@block_path(day, digest), digest)
}

fn Store.save_block(self, day: Day, digest: Digest, file: [u8], durable: Bool) {
  claim never uses files except [io.Folder.save]
  claim before io.Folder.save(_, path, saved, _, is_durable) {
    path == @block_path(day, digest) and saved == file and is_durable == durable
  }

  claim if succeeds { io.Folder.save returned _ }

  @folder.save(@block_path(day, digest), file, durable: durable)
}

pub data Outcome { recorded: List<Recorded>, rebuilt: Int }

// Adds entries to the journal, and rebuilds what they affect. A delivery has to be sealed first.
pub fn Store.record(take self, entries: [Entry]) -> Outcome {
  // Success means that a catalog was saved in which they count. Only withdrawals come in groups.
  claim if succeeds { save_catalog returned _ }
  claim before save_catalog(_, saved) {
    every at, entry in entries {
      if at == entries.size - 1 or entry is :withdrawal(_) {
        any number: Int { saved.journal.stands_for(number, entry) }
      }
    }
  }

  var journal = copy @catalog.journal
  var recorded = List<Recorded>()
  for done, entry in entries {
    invariant recorded.size == done and journal.entries.starts_with(@catalog.journal.entries)
    invariant every at, it in recorded {
      if at == done - 1 or entries[at] is :withdrawal(_) {
        journal.stands_for(it.number, entries[at])
      }
    }

    recorded.push(journal.record(entry))
  }

  Outcome { recorded, rebuilt: @commit(journal, @catalog.index) }
}

// Builds every block again, and returns how many there are.
pub fn Store.rebuild(take self) -> Int { @commit(@catalog.journal, []) }

// Saves a journal with its blocks, and returns how many of them had to be built.
fn Store.commit(self, journal: Journal, reusable: [Built]) -> Int {
  proved require journal.entries.starts_with(@catalog.journal.entries)
  proved require reusable == [] or reusable == @catalog.index
  claim before save_catalog(_, saved) { saved.journal == journal and saved.may_follow(@catalog) }
  claim if succeeds { save_catalog returned _ }

  // It writes only blocks, each under its own digest, and the catalog.
  claim never uses files except [
    files.read,
    io.Folder.make_folders,
    io.Folder.sync,
    io.Folder.sync_all,
    save_catalog,
    Store.save_block,
    Store.remove_block,
  ]
  claim before Store.save_block(_, _, digest, file, _) { digest == sha256.sha256(file) }

  // The new blocks are on disk before the catalog names them, and the old ones stay until it does.
  claim before save_catalog(_, _) { io.Folder.sync_all returned _ and io.Folder.sync returned _ }
  claim before Store.save_block(_, day, digest, _, durable) {
    durable or not (@is_in_use(day, digest) or io.Folder.sync_all called)
  }

  claim before save_catalog(_, saved) {
    last io.Folder.sync_all(_, synced) returned _ and every built in saved.index {
      @is_in_use(built.recipe.day, built.digest)
        or synced.has(@block_path(built.recipe.day, built.digest))
    }
  }

  claim before io.Folder.remove(_, _, _) { save_catalog returned _ }
  claim before Store.remove_blocks_except(_, index) {
    any save_catalog(_, saved) returned _ { saved.index == index }
  }

  prove every files: rebuild.Files {
    if @catalog.is_faithful(files) {
      rebuild.are_faithful(reusable, @catalog.station, journal, files)
    }
  } by {
    rebuild.stay_faithful(reusable, @catalog.station, @catalog.journal, journal, files)
  }

  @folder.make_folders(@blocks_at)
  committed = block_names(@catalog.index)
  var built_count = 0
  index = rebuild.refresh(
    @catalog.station,
    journal,
    reusable,
    number => @load_delivery(journal, number),
    (day, digest, file) => {
      built_count += 1
      @keep_block(day, digest, file, is_in_use: committed.has(block_name(day, digest)))
    },
  )

  prove every files: rebuild.Files {
    if rebuild.are_faithful(index, @catalog.station, journal, files)
        and whole.spans_are_true(@catalog.station, journal, files) {
      whole.is_the_series(index, @catalog.station, journal, files)
    }
  } by {
    whole.blocks_hold_the_series(index, @catalog.station, journal, files)
  }

  added = index.filter(built => not committed.has(block_name(built.recipe.day, built.digest)))
  @folder.sync_all(added.map(built => @block_path(built.recipe.day, built.digest)))
  @folder.sync(@blocks_at)
  save_catalog(@folder, Catalog { station: @catalog.station, journal, index })
  @remove_blocks_except(index)
  built_count
}

// A block that's in use is only written to mend it, and then a power cut mustn't tear it. Any other
// is written even if it's there: if its sync once failed, it reads well but isn't on disk.
fn Store.keep_block(self, day: Day, digest: Digest, file: [u8], is_in_use: Bool) {
  claim if succeeds and not is_in_use { Store.save_block(_, day, digest, file) returned _ }

  if is_in_use and @read_block(day, digest) is not none { return }
  @save_block(day, digest, file, durable: is_in_use)
}

spec fn Store.is_in_use(self, day: Day, digest: Digest) -> Bool {
  block_names(@catalog.index).has(block_name(day, digest))
}

fn block_names(index: [Built]) -> Set<Text> {
  Set.of(index.map(built => block_name(built.recipe.day, built.digest)))
}

// This also clears away what an interrupted change left. Anything else there is someone else's.
fn Store.remove_blocks_except(self, index: [Built]) {
  claim before Store.remove_block(_, name) { not block_names(index).has(name) }
  claim before Store.remove_block(_, name) { is_block_name(name) or file_trees.is_unfinished(name) }

  in_use = block_names(index)
  for name in @folder.list_names(@blocks_at) {
    is_ours = is_block_name(name) or file_trees.is_unfinished(name)
    if is_ours and not in_use.has(name) { @remove_block(name) }
  }
}

fn Store.remove_block(self, name: Str) {
  claim never uses files except [io.Folder.remove]
  claim before io.Folder.remove(_, path, _) { path == @in_blocks(name) }

  @folder.remove(@in_blocks(name), durable: false)
}
