// The folder sealed/, which keeps each delivered file under its SHA-256.
part of store

pub fn sealed_name(digest: Digest) -> Text { "{codec.hex(digest)}.csv" }

fn Store.sealed_path(self, digest: Digest) -> Text { "{@sealed_at}/{sealed_name(digest)}" }

// Keeps a file under a name that only these bytes can have. So sealing one again can't change it,
// and mends it if it was damaged.
pub fn Store.seal(self, contents: [u8]) -> Digest {
  claim never uses files except [io.Folder.make_folders, io.Folder.save]
  claim before io.Folder.save(_, path, saved, _, _) {
    saved == contents and path == @sealed_path(sha256.sha256(contents))
  }

  claim if succeeds {
    io.Folder.save returned _ and result == sha256.sha256(contents)
  }

  digest = sha256.sha256(contents)
  @folder.make_folders(@sealed_at)
  @folder.save(@sealed_path(digest), contents)
  digest
}

// Returns none if the file is damaged or missing.
pub fn Store.read_sealed(self, digest: Digest) -> List<u8>? {
  @read_intact(@sealed_path(digest), digest)
}

// Reads a delivery's sealed file, after checking that it hasn't changed.
pub fn Store.load_delivery(self, journal: Journal, number: Int) -> List<u8> {
  claim if succeeds { sha256.sha256(result) == journal.delivery(number).digest }

  @read_sealed(journal.delivery(number).digest) else fail Problem.damaged_delivery(number)
}

// Returns the deliveries that can affect a day's block.
pub fn Store.sources_for(self, day: Day) -> List<Frozen<Source>> {
  claim if succeeds { rules.are_on_steps(result, @catalog.station.step) }

  built = @catalog.index.first_where(it => it.recipe.day == day) else return []
  Catalog { station, journal, .. } = @catalog
  built.recipe.deliveries.map(number => {
    file = @load_delivery(journal, number)
    blocks.read_source(number, journal.delivery(number), file, station.step)
  })
}
