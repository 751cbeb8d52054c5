test "the forecast says what's short" {
  disk = Geometry { block_size: 4096, keeps_holes: true }
  need = Need { bytes: 3 << 30, inodes: 5 }
  expect forecast(disk, need, need, Free { bytes: 1 << 30, inodes: none }, :rounded) == """
    Destination: block size 4.0 KiB, keeps holes
    Room: 3.0 GiB needed, 1.0 GiB free: it won't fit, by 2.0 GiB
    """
  expect forecast(disk, need, need, Free { bytes: 4 << 30, inodes: 4 }, :exact).ends_with(
    "3221225472 needed, 4294967296 free: it won't fit, as it needs 5 inodes, with 4 free"
  )
  expect forecast(disk, need, need, Free { bytes: none, inodes: none }, :exact)
    .ends_with("unknown free: it may fit")
  expect not plainly_fits(need, need, Free { bytes: none, inodes: none })
}

test "a total may be past 64 bits, and a name can't break the table" {
  huge = Sizes { apparent: 1 << 61, occupied: 0 }
  row = Row { policy: :keep, original: huge, copied: huge }
  items = List.filled(8, Item { path: "a\nb", standing: :new, row })
  lines = table_of(items, :finished, is_refresh: false, excluded: 0, units: :rounded).lines()
  expect lines.size == 11
  expect lines[10].words().first() == "18446744073709551616"
}
