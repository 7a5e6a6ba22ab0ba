// What a team states: its boot partition, and the drivers that compete for it.
import json { Json }

// A petabyte. Rounded up to a block it stays below 2^53, so every JSON reader gets it exactly.
const max_bytes = 1_000_000_000_000_000
const max_priority = 1_000_000_000_000_000

pub type ByteCount = Int where 0 <= it <= max_bytes
pub type BlockSize = Int where 1 <= it <= max_bytes
pub type Priority = Int where -max_priority <= it <= max_priority
pub type DriverName = Text where 1 <= it.size <= 200

// A larger `priority` is a higher one. A conflict counts whichever of the two drivers declares it.
pub data Driver is Json {
  name: DriverName,
  size: ByteCount,
  priority: Priority,
  conflicts: List<DriverName> = [],
}

pub data Manifest is Json { partition_size: ByteCount, block_size: BlockSize, drivers: List<Driver> }
