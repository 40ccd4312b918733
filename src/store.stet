// The files of a store, which is a folder:
//
//     catalog               the station, the journal and the index of blocks
//     sealed/SHA256.csv     each delivered file, byte for byte
//     blocks/DATE.HASH      a day of the series and its disputes, which can be built again
//
// A change writes its new files first, and then replaces the catalog, so a crash leaves the old
// state or the new. This file commits such a change, and the parts in store/ do the rest.
import codec
import file_details
import file_trees
import io
import sha256
import system
import time
import ./blocks { Source }
import ./catalog { Catalog }
import ./journal { Digest, Entry, Journal, Recorded }
import ./rebuild { Built }
import ./rules
import ./station { Station }
import ./times { Day }
import ./whole

part store/opening, store/sealed_folder, store/blocks_folder, store/problems

// An open store. It keeps out writers, or everyone if it's open for writing, until it's dropped.
pub type Store {
  folder: io.Folder,
  lock: io.Lock,
  sealed_at: Text,  // Where sealed/ and blocks/ are, below the folder.
  blocks_at: Text,
  pub readonly catalog: Catalog,
}

pub data Outcome { recorded: List<Recorded>, rebuilt: Int }

// Adds entries to the journal, and rebuilds what they affect. A delivery has to be sealed first.
pub fn Store.record(take self, entries: [Entry]) -> Outcome {
  // Success means that a catalog was saved in which they count. Only withdrawals come in groups.
  claim if succeeds { save_catalog returned _ }
  claim before save_catalog(_, saved) {
    every at, entry in entries {
      if at == entries.size - 1 or entry is :withdrawal(_) {
        any number: Int { saved.journal.stands_for(number, entry) }
      }
    }
  }

  var journal = copy @catalog.journal
  var recorded = List<Recorded>()
  for done, entry in entries {
    invariant recorded.size == done and journal.entries.starts_with(@catalog.journal.entries)
    invariant every at, it in recorded {
      if at == done - 1 or entries[at] is :withdrawal(_) {
        journal.stands_for(it.number, entries[at])
      }
    }

    recorded.push(journal.record(entry))
  }

  Outcome { recorded, rebuilt: @commit(journal, @catalog.index) }
}

// Builds every block again, and returns how many there are.
pub fn Store.rebuild(take self) -> Int { @commit(@catalog.journal, []) }

// Saves a journal with its blocks, and returns how many of them had to be built.
fn Store.commit(self, journal: Journal, reusable: [Built]) -> Int {
  proved require journal.entries.starts_with(@catalog.journal.entries)
  proved require reusable == [] or reusable == @catalog.index
  claim before save_catalog(_, saved) { saved.journal == journal and saved.may_follow(@catalog) }
  claim if succeeds { save_catalog returned _ }

  // It writes only blocks, each under its own digest, and the catalog.
  claim never uses files except [
    files.read,
    io.Folder.make_folders,
    io.Folder.sync,
    io.Folder.sync_all,
    save_catalog,
    Store.save_block,
    Store.remove_block,
  ]
  claim before Store.save_block(_, _, digest, file, _) { digest == sha256.sha256(file) }

  // The new blocks are on disk before the catalog names them, and the old ones stay until it does.
  claim before save_catalog(_, _) { io.Folder.sync_all returned _ and io.Folder.sync returned _ }
  claim before Store.save_block(_, day, digest, _, durable) {
    durable or not (@is_in_use(day, digest) or io.Folder.sync_all called)
  }

  claim before save_catalog(_, saved) {
    last io.Folder.sync_all(_, synced) returned _ and every built in saved.index {
      @is_in_use(built.recipe.day, built.digest)
        or synced.has(@block_path(built.recipe.day, built.digest))
    }
  }

  claim before io.Folder.remove(_, _, _) { save_catalog returned _ }
  claim before Store.remove_blocks_except(_, index) {
    any save_catalog(_, saved) returned _ { saved.index == index }
  }

  prove every files: rebuild.Files {
    if @catalog.is_faithful(files) {
      rebuild.are_faithful(reusable, @catalog.station, journal, files)
    }
  } by {
    rebuild.stay_faithful(reusable, @catalog.station, @catalog.journal, journal, files)
  }

  @folder.make_folders(@blocks_at)
  committed = block_names(@catalog.index)
  var built_count = 0
  index = rebuild.refresh(
    @catalog.station,
    journal,
    reusable,
    number => @load_delivery(journal, number),
    (day, digest, file) => {
      built_count += 1
      @keep_block(day, digest, file, is_in_use: committed.has(block_name(day, digest)))
    },
  )

  prove every files: rebuild.Files {
    if rebuild.are_faithful(index, @catalog.station, journal, files)
        and whole.spans_are_true(@catalog.station, journal, files) {
      whole.is_the_series(index, @catalog.station, journal, files)
    }
  } by {
    whole.blocks_hold_the_series(index, @catalog.station, journal, files)
  }

  added = index.filter(built => not committed.has(block_name(built.recipe.day, built.digest)))
  @folder.sync_all(added.map(built => @block_path(built.recipe.day, built.digest)))
  @folder.sync(@blocks_at)
  save_catalog(@folder, Catalog { station: @catalog.station, journal, index })
  @remove_blocks_except(index)
  built_count
}

fn load_catalog(folder: io.Folder) -> Catalog? {
  claim before io.Folder.read(_, path, _) { locate(_, "catalog") returned path }
  claim if succeeds {
    every io.Folder.read(_, _, _) returned file {
      result is some(found) and catalog.decode(file) == found
    }
  }

  claim if succeeds and result is not none { io.Folder.read returned _ }

  file = try read_if_there(folder, locate(folder, "catalog"))
  catalog.decode(file) else fail Problem.damaged_catalog
}

fn save_catalog(folder: io.Folder, saved: Catalog) {
  claim never uses files except [files.read, io.Folder.save]
  claim before io.Folder.save(_, path, file, _, durable) {
    locate(_, "catalog") returned path and catalog.decode(file) == saved and durable
  }

  claim if succeeds { io.Folder.save returned _ }

  folder.save(locate(folder, "catalog"), saved.encode())
}

// Returns none if the file is missing, or its bytes don't have this digest.
fn Store.read_intact(self, path: Str, digest: Digest) -> List<u8>? {
  claim if succeeds and result is some(file) { sha256.sha256(file) == digest }

  file = try read_if_there(@folder, path)
  if sha256.sha256(file) == digest { file } else { none }
}

fn read_if_there(folder: io.Folder, path: Str) -> List<u8>? {
  folder.read(path) catch io.Error { reason: :missing, .. } { none }
}
