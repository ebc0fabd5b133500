// Watches the load on ranges of ordered keys, and proposes splitting the busy ones and merging the
// quiet ones.

pub module

import ./partition
import ./span

pub type Span<K: Ordered + Copy + Owned> = span.Span<K>
pub type BoundaryOutOfOrder = partition.BoundaryOutOfOrder
