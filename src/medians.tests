test "the medians are those of a sort" (rows: [u16; 15]) {
  var medians = [u16(0); 3]
  find_medians(rows, edit medians)
  for x in 0..3 {
    block = List.filled_by(9, i => rows[i / 3 * 5 + x + i % 3])
    expect medians[x] == block.sorted()[4]
  }
}
