// Grows and shrinks a storage, and decides how much memory each of its blocks reserves.

part of storage

// Adds groups of padding, or drops groups, to have room for `size` slots. The spare slots are
// padding.
pub fn Storage.resize(edit self, size: Size, edit observer: any Observer) {
  claim @group_count == groups_for(size)
  claim every slot in 0..@slot_count() {
    every row in 0..=words { @word(slot, row) == (old self).word(slot, row) }
  }

  count = groups_for(size)
  @report_new_groups(count, edit observer)

  full = @block_groups()
  spec before = @layout()
  spec after = Layout { ..before, total: count }
  for block in min(count, @group_count) / full..max(count, @group_count).ceil_div(full) {
    invariant block <= @blocks.size and before.block_count() <= @blocks.size
    invariant every other in 0..@blocks.size {
      @blocks[other].size
        == if other < block { after.groups_in(other) } else { before.groups_in(other) }
    }

    invariant are_old_or_blank(@blocks, old @blocks, before)

    groups = min(max(count - block * full, 0), full)
    make_room(edit @blocks, block, groups, full)
    @blocks[block].grow_to(groups, [[0; lanes]; words + 1])
    @blocks[block].truncate(groups)
  }

  @group_count = count
  proof resizing_keeps_words(self, old self)
}

// Readies a block to hold `groups`, and adds it if it's new. No block may reserve more than a
// `full` one needs, or a spread would go past its limit of one extra block.
inline fn make_room<size>(
  edit blocks: secret List<List<[Row; size]>>,
  block: Size,
  groups: Size,
  full: Size,
) {
  proved require block <= blocks.size and groups <= full

  if block == blocks.size {
    blocks.push([])

    // The first block grows as it's filled, so that a small table stays small.
    if block > 0 { blocks[block].reserve_exact(full) }
  } else if groups > blocks[block].size and 2 * groups > full {
    // A list that runs out of room doubles, which could reserve nearly two blocks. All of that is
    // touched when it's freed.
    blocks[block].reserve_exact(full - blocks[block].size)
  }
}

// Reports a write of each row that growing to `count` groups adds.
inline fn Storage.report_new_groups<words, O: Observer>(self, count: Int, edit observer: O) {
  if not O.is_watching { return }

  for group in @group_count..count {
    for row in 0..words + 1 {
      observer.observe(access_to<words>(:write, @array, group, row))
    }
  }
}

// Whether each group that the layout `before` had is unchanged, and every other one is zeros.
spec fn are_old_or_blank<size>(
  blocks: [List<[Row; size]>],
  old_blocks: [List<[Row; size]>],
  before: Layout,
) -> Bool {
  every block in 0..blocks.size {
    every offset in 0..blocks[block].size {
      if before.has_block(block, offset + 1) {
        block < old_blocks.size
          and offset < old_blocks[block].size
          and blocks[block][offset] == old_blocks[block][offset]
      } else {
        blocks[block][offset] == [[0; lanes]; size]
      }
    }
  }
}

proof fn resizing_keeps_words<words>(resized: Storage<words>, original: Storage<words>) {
  spec before = original.layout()
  spec after = resized.layout()

  require after.bits == before.bits and are_old_or_blank(resized.blocks, original.blocks, before)

  claim every slot in 0..resized.slot_count() {
    every row in 0..=words { resized.word(slot, row) == original.word(slot, row) }
  }

  // A group has the same location as before, so it's either unchanged or new.
  prove every group in 0..after.total {
    (block, offset) = (after.block_of(group), after.offset_of(group))
    before.block_of(group) == block
      and before.offset_of(group) == offset
      and after.has_block(block, offset + 1)
      and before.has_block(block, offset + 1) == (group < before.total)
  }
}
