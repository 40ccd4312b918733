// What can be wrong with a store, and what a keeper is told to do about it.
part of store

pub type Problem =
  | no_store
  | other_settings
  | lost_catalog
  | damaged_catalog
  | damaged_delivery(Int)
  | damaged_withdrawn(Int, Digest)
  | damaged_block(Day)
  | stale_index

pub Problem is Shown {
  fn text(self) -> Text {
    match self {
      :no_store => "there's no store there. Make one with init"
      :other_settings => "there's a store there already, with other settings"
      :lost_catalog => "that folder has a store's files, but no catalog"
      :damaged_catalog => "the catalog is damaged, or is from a newer version"
      :damaged_delivery(number) => "the sealed file of entry {number} is damaged or missing. "
        + "Deliver a good copy again, or withdraw it"
      // Delivering this one again would put it back in the series.
      :damaged_withdrawn(number, digest) =>
        "the sealed file of entry {number}, which is withdrawn, is damaged or missing. "
          + "Put a good copy at sealed/{sealed_name(digest)}"
      :damaged_block(day) =>
        "the block for {times.format_day(day)} is damaged or missing. Run rebuild"
      :stale_index => "the series isn't what a full rebuild gives. Run rebuild"
    }
  }
}
