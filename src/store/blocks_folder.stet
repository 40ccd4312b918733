// The folder blocks/: how its files are named, read, saved and swept away.
part of store

// A new version of a block has a new name, so the old one is there until the catalog is replaced.
fn block_name(day: Day, digest: Digest) -> Text { "{times.format_day(day)}.{codec.hex(digest)}" }

fn block_names(index: [Built]) -> Set<Text> {
  Set.of(index.map(built => block_name(built.recipe.day, built.digest)))
}

fn is_block_name(name: Str) -> Bool {
  (date, some(hash)) = name.cut('.') else return false
  time.Date.parse(date) is not none
    and hash.size == 64
    and hash.bytes.all(digit => digit is '0'..='9' | 'a'..='f')
}

fn Store.in_blocks(self, name: Str) -> Text { "{@blocks_at}/{name}" }

fn Store.block_path(self, day: Day, digest: Digest) -> Text { @in_blocks(block_name(day, digest)) }

// Returns none if the block is damaged or missing.
pub fn Store.read_block(self, day: Day, digest: Digest) -> List<u8>? {
  @read_intact(@block_path(day, digest), digest)
}

fn Store.save_block(self, day: Day, digest: Digest, file: [u8], durable: Bool) {
  claim never uses files except [io.Folder.save]
  claim before io.Folder.save(_, path, saved, _, is_durable) {
    path == @block_path(day, digest) and saved == file and is_durable == durable
  }

  claim if succeeds { io.Folder.save returned _ }

  @folder.save(@block_path(day, digest), file, durable: durable)
}

// A block that's in use is only written to mend it, and then a power cut mustn't tear it. Any other
// is written even if it's there: if its sync once failed, it reads well but isn't on disk.
fn Store.keep_block(self, day: Day, digest: Digest, file: [u8], is_in_use: Bool) {
  claim if succeeds and not is_in_use { Store.save_block(_, day, digest, file) returned _ }

  if is_in_use and @read_block(day, digest) is not none { return }
  @save_block(day, digest, file, durable: is_in_use)
}

spec fn Store.is_in_use(self, day: Day, digest: Digest) -> Bool {
  block_names(@catalog.index).has(block_name(day, digest))
}

// This also clears away what an interrupted change left. Anything else there is someone else's.
fn Store.remove_blocks_except(self, index: [Built]) {
  claim before Store.remove_block(_, name) { not block_names(index).has(name) }
  claim before Store.remove_block(_, name) { is_block_name(name) or file_trees.is_unfinished(name) }

  in_use = block_names(index)
  for name in @folder.list_names(@blocks_at) {
    is_ours = is_block_name(name) or file_trees.is_unfinished(name)
    if is_ours and not in_use.has(name) { @remove_block(name) }
  }
}

fn Store.remove_block(self, name: Str) {
  claim never uses files except [io.Folder.remove]
  claim before io.Folder.remove(_, path, _) { path == @in_blocks(name) }

  @folder.remove(@in_blocks(name), durable: false)
}
