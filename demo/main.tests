import system { FakeStdout }

test "admission lets Old Mill in, but not Old Quay" {
  var stdout = FakeStdout.new()
  with Console = edit stdout { main() }

  output = stdout.out.utf8_lossy()
  (strict, rest) = output.cut_text("With the old channels admitted:")
  expect strict.contains("Old Mill  rejected: its center is 5,000 Hz above a raster point\n")
  expect strict.contains("Harbor    rejected: its necessary bandwidth overlaps that of Old Mill\n")
  expect rest is some(admitted)
    and admitted.contains("Old Mill  accepted\n")
    and admitted.contains("Harbor    rejected: its necessary bandwidth overlaps that of Old Mill\n")
    and admitted.contains(
      "Old Quay  rejected: its mask goes 7,500 Hz past the upper edge of block A"
    )
}
