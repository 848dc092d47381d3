// Asks for groups to be brought into the cache before they're needed. An observer isn't told of a
// prefetch, but as with any access, only public numbers decide where it goes.

part of storage

// Reading this many groups takes about as long as fetching one from memory.
const read_ahead_groups = 16

// Prefetches a group, if it exists.
pub inline fn Storage.prefetch(self, group: Size) {
  at = @locate(group)
  if at.block < @blocks.size and at.offset < @blocks[at.block].size {
    prefetch_group(@blocks[at.block][at.offset])
  }
}

// For a loop that reads the slots in order, prefetches a group that it will soon reach.
pub inline fn Storage.read_ahead(self, slot: Size) {
  proved require slot < @group_count * lanes

  at = @locate(slot / lanes)
  ahead = at.offset + read_ahead_groups
  if slot % lanes == 0 and ahead < @blocks[at.block].size {
    prefetch_group(@blocks[at.block][ahead])
  }
}

// Notes that some groups have been through some steps, and prefetches in proportion.
pub inline fn Blocks.note_progress(edit self, groups: Size, steps: Size) {
  proved require groups <= 8 and steps <= 6

  if @fetched == @upcoming.size { return }

  @work += groups * steps
  while @work >= @pace and @fetched < @upcoming.size {
    prefetch_group(@upcoming[@fetched])
    @fetched += 1
    @work -= @pace
  }
}

// Prefetches the same group of every other block, where it exists.
pub inline fn Blocks.prefetch_alternate(self, offset: Size, are_odd: Bool) {
  for index in 0..count {
    if (index % 2 == 1) == are_odd and offset < @groups[index].size {
      prefetch_group(@groups[index][offset])
    }
  }
}

inline fn prefetch_group<size>(group: secret [Row; size]) {
  for row in 0..size { group[row].prefetch(0) }
}
