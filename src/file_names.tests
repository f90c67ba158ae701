fn offered(wanted: Str, listed: Str, root: Root) -> Text? {
  var names = FileNames()
  id = names.add(wanted)
  names.matches(listed, root).get(id)?.utf8_lossy()
}

test offered {
  "Wood.exr", "wood.EXR", :posix             => "wood.EXR"
  "wood.exr", "wood.exr.bak", :posix         => none
  "wood.exr", "redwood.exr", :posix          => none
  "é.exr", "É.exr", :drive                   => none
  `\a\b.exr`, `\A\b.exr`, :posix             => `\A\b.exr`
  "Skin.<UDIM>.TX", "skin.1001.tx", :posix   => "skin.<UDIM>.tx"
  "skin.<udim>.tx", "skin.1001.tx", :posix   => none
  "a.%04d.vdb", "a.1.vdb", :posix            => none
  "a.$F.b.###.c", "A.12345.B.-01.C", :posix  => "A.$F.B.###.C"
  "a%d1$F2x.c", "A11111X.c", :posix          => "A%d1$F2X.c"
  "take #2.mov", "take 12.mov", :posix       => none
  "100%done.#.exr", "100%dONE.7.exr", :posix => "100%dONE.#.exr"
  "skin.<UDIM>.tx", "Skin.<udim>.tx", :posix => none
  "skin.<UDIM>.tx", "Skin.<udim>.tx", :drive => "Skin.<UDIM>.tx"
}

test "names share a number just when their patterns are written alike" {
  var names = FileNames()
  ids = ["a.%04d.x", "A.%04d.X", "a.%04D.x", "a.####.x"].map(name => names.add(name))
  expect ids == [0, 0, 1, 2]
  expect names.matches("a.0001.x", :posix).keys() == [0, 2]
}

test "putting back many patterns in a row doesn't take forever" {
  expect offered("{"%d".repeat(30)}.x", "{"1".repeat(60)}.X", :posix) == "{"%d".repeat(30)}.X"
}
