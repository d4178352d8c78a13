// The layout gives each row's offset as a sum, and the reader works from one offset to the next.
part of map_file

spec fn are_offsets(offsets: [u32], rows: [List<u16>]) -> Bool {
  offsets.size == rows.size + 1
    and offsets[0] == 0
    and (every i in 0..rows.size { offsets[i + 1] == offsets[i] + 2 * rows[i].size })
    and (every offset in offsets { offset % 2 == 0 })
}

proof fn offsets_are_unique(offsets: [u32], rows: [List<u16>]) {
  require are_offsets(offsets, rows)
  claim offsets == offsets_of(rows)

  prove every i in 0..=rows.size { offsets[i] == size_of(rows[..i]) }
}
