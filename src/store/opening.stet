// Making, opening and locking a store, and following its links.
//
// A command opens the folder once, and reaches every file through that handle. The path may lead to
// another store by the time of the next call, so it isn't kept.
part of store

pub type Access = reading | writing

// Does nothing if the store is there already with the same settings.
pub fn create(path: Path, station: Station) {
  claim never uses files except [
    files.read,
    io.make_folders,
    io.sync_parent,
    io.Folder.open_to_edit,
    io.Folder.lock,
    save_catalog,
  ]
  claim before save_catalog(_, saved) {
    last load_catalog returned found and saved == (found else Catalog { station })
  }

  io.make_folders(path)
  io.sync_parent(path)
  folder = io.Folder.open_to_edit(path)
  _lock = folder.lock()
  existing = load_catalog(folder)
  if existing is some(had) and had.station != station { fail Problem.other_settings }
  if existing is none and (folder.exists("sealed") or folder.exists("blocks")) {
    fail Problem.lost_catalog
  }

  save_catalog(folder, existing else Catalog { station })
}

pub fn open(path: Path, access: Access) -> Store {
  claim before load_catalog(_) { io.Folder.lock(shared: access is :reading) returned _ }
  claim if succeeds { last load_catalog returned found and found == result.catalog }

  folder = open_folder(path, access) catch io.Error { reason: :missing, .. } {
    fail Problem.no_store
  }

  lock = folder.lock(shared: access is :reading)
  catalog = load_catalog(folder) else fail Problem.no_store
  (sealed_at, blocks_at) = (locate(folder, "sealed"), locate(folder, "blocks"))
  Store { folder, lock, sealed_at, blocks_at, catalog }
}

fn open_folder(path: Path, access: Access) -> io.Folder {
  match access {
    :reading => io.Folder.open_to_read(path)
    :writing => io.Folder.open_to_edit(path)
  }
}

// A keeper may move a part of the store within it, and leave a link. A Folder follows none itself,
// and refuses a path that leaves it.
fn locate(folder: io.Folder, name: Str) -> Text {
  if folder.stat(name)?.kind != :link { return name }
  target = system.decode_file_name(file_details.link_target_in(folder, name))

  // A shell may complete a target as ./moved/, but a Folder refuses a path with a . or an empty
  // name.
  target.trim_prefix("./").trim_suffix("/")
}
