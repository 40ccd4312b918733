// The bytes of a block's file.
import bytes { Bytes }
import ./blocks { Sample }
import ./comparison { Dispute }

pub data Contents { samples: List<Sample>, disputes: List<Dispute> }

Contents is Bytes { is_saved = true }

// A day with no disputes is saved in this older layout. Any other would change its digest, and then
// an older store's blocks wouldn't be what a full rebuild gives.
data SamplesOnly { samples: List<Sample> }

SamplesOnly is Bytes { is_saved = true }

// Begins a file that has disputes. No SamplesOnly begins with it.
const disputed_mark: [u8] = [255]

pub fn encode(samples: [Sample], disputes: [Dispute]) -> List<u8> {
  claim decode(result) == Contents { samples, disputes }

  if disputes.is_empty() { return bytes.encode(SamplesOnly { samples }) }
  concat([disputed_mark, bytes.encode(Contents { samples, disputes })])
}

pub fn decode(file: [u8]) -> Contents? {
  if file.strip_prefix(disputed_mark) is some(rest) { return bytes.try_decode<Contents>(rest) }
  Contents { samples: (try bytes.try_decode<SamplesOnly>(file)).samples, disputes: [] }
}
