import ./fixtures { location_of }

fn stands_for(pattern: Str, file: Str) -> Bool? {
  answer = (try Sequence.of(location_of(pattern))).is_covered_by(location_of(file).key())
  expect is_covered(location_of(pattern), location_of(file).key()) == answer
  answer
}

test stands_for {
  "/a.####.exr", "/a.0012.exr"                    => true
  "/a.####.exr", "/a.12345.exr"                   => true
  "/a.####.exr", "/a.-012.exr"                    => true
  "/a.####.exr", "/a.012.exr"                     => false
  "/a.####.exr", "/a.00012.exr"                   => false
  "/a.####.exr", "/a.0012.exr.bak"                => false
  "/a.####.exr", "/a.00x2.exr"                    => false
  "/a.####.exr", "/A.0012.exr"                    => false
  "/a.%d.exr", "/a.0.exr"                         => true
  "/a%d.exr", "/a-0.exr"                          => false
  "/a####.exr", "/a-000.exr"                      => false
  "/a.$F.exr", "/a.07.exr"                        => false
  "/a.$F.exr", "/a..exr"                          => false
  "/a.<UDIM>.tx", "/a.1001.tx"                    => true
  "/a.<UDIM>.tx", "/a.1000.tx"                    => false
  "/a.<UDIM>.tx", "/a.-999.tx"                    => false
  "/v2##1.exr", "/v2071.exr"                      => true
  "/####/a.<UDIM>.$F2.tx", "/0003/a.1012.03.tx"   => true
  "/cache/%03d", "/cache/007/a.vdb"               => true
  `P:\Fx\A.$F4.<UDIM>.Tx`, "p:/fx/a.0001.1001.TX" => true
  "/b.##5.exr", "/b.075.exr"                      => true
  "/take #2/a.#.exr", "/take #2/a.7.exr"          => true
  "/take #2/a.#.exr", "/take 12/a.7.exr"          => false
  "/take #2.mov", "/take 12.mov"                  => none
  "/my%20door/%04x/50%/$FPS/<a>.exr", "/a"        => none
  "/a.%099999999999999999999d", "/a"              => none
  "/a.$F99999999999999999999", "/a"               => none
  "/$F_DIR/a.exr", "/1_DIR/a.exr"                 => true
}

test "a frame matches every spelling of its padding, and no other that pads" (
  frame: u16,
  padding: u8,
  zero_count: u8,
) {
  (width, zeros) = (Int(padding) % 25, "0".repeat(Int(zero_count) % 25))
  pattern = each("#".repeat(max(width, 1)), "%0{zeros}{width}d", "$F{width}", "$F{zeros}{width}")
  for other_width in 1..=25 {
    number = Int(frame).zero_pad(other_width)
    expect stands_for("/a.{pattern}.exr", "/a.{number}.exr")
      == (number == Int(frame).zero_pad(width))
  }
}

test "many patterns in a row don't take forever" {
  expect stands_for("/{"%d".repeat(30)}x", "/{"1".repeat(60)}y") == false
}
