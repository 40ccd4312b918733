// Reads the blocks back for the reports.
import ./block_file
import ./blocks { Sample }
import ./catalog { Catalog }
import ./comparison { Dispute }
import ./store { Problem, Store }
import ./times { Day, Period }

// A period of the series, which can be read after the store is closed. Its blocks are still
// encoded, to save memory.
pub type Excerpt { pub readonly catalog: Catalog, period: Period, files: List<(Day, List<u8>)> }

pub fn Excerpt.new(opened: Store, period: Period) -> Excerpt {
  var files = List<(Day, List<u8>)>()
  for built in opened.catalog.index {
    day = built.recipe.day
    if not times.whole_day(day).overlaps(period) { continue }
    file = opened.read_block(day, built.digest) else fail Problem.damaged_block(day)
    files.push((day, file))
  }

  Excerpt { catalog: opened.catalog, period, files }
}

// Passes on the chosen samples, in order.
pub fn Excerpt.each_sample<E>(self, visit: fn(Sample) fails E) {
  @each_block(contents => {
    for sample in contents.samples {
      if @period.has(sample.reading.time) { visit(sample) }
    }
  })
}

// Passes on the disputes, in order.
pub fn Excerpt.each_dispute(self, visit: fn(Dispute)) {
  @each_block(contents => {
    for dispute in contents.disputes {
      if @period.has(dispute.time) { visit(dispute) }
    }
  })
}

// The first block and the last may have times that are outside the period.
fn Excerpt.each_block<E>(self, visit: fn(block_file.Contents) fails E) {
  for (day, file) in @files {
    visit(block_file.decode(file) else fail Problem.damaged_block(day))
  }
}
