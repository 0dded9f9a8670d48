// The session IDs that a library's report holds all at once, and the memory that they may take.
import runtime

// The memory in which a report may hold session IDs, in bytes. The most is over a million UUIDs.
pub type Room = Int where 0 <= it <= max_room

pub const max_room = 128 << 20

// A small server has less to spare.
pub fn room_for_ids() -> Room {
  limit = runtime.read(:memory_limit) else return max_room
  min(limit / 16, max_room)
}

// A Set takes about this many bytes for each ID, besides the ID's own.
const overhead_per_id = 80

// This repeats the overhead as a number, so that a slip in the constant fails a proof.
pub spec fn memory_for(ids: [Text]) -> Int { ids.sum(id => id.size + 80) }

pub type SessionIds { ids: Set<Text> = Set(), pub readonly bytes: Int = 0 }
  claim @bytes == memory_for(@ids.keys())

pub fn SessionIds.new() -> SessionIds { SessionIds {} }

pub fn SessionIds.add(edit self, id: Str) {
  if @ids.add(id) { @bytes += id.size + overhead_per_id }
}

// A long period's sessions are read sooner in the disk's order. There may be a million IDs, so
// they're moved and not copied.
pub fn SessionIds.into_disk_order(take self) -> Set<Text> {
  claim memory_for(result.keys()) <= old @bytes

  var ids = @ids.into_list(), in_order = Set<Text>()
  ids.sort()
  spec sorted = ids
  for at, id in take ids {
    invariant memory_for(in_order.keys()) <= memory_for(sorted[..at])

    in_order.put(id)
  }

  in_order
}
