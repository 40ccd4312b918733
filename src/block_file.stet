// The bytes of a block's file.
import bytes { Bytes }
import ./blocks { Sample }

data BlockFile { samples: List<Sample> }

BlockFile is Bytes { is_saved = true }

pub fn encode(samples: [Sample]) -> List<u8> {
  claim decode(result) == samples

  bytes.encode(BlockFile { samples })
}

pub fn decode(file: [u8]) -> List<Sample>? { bytes.try_decode<BlockFile>(file)?.samples }
