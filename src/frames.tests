import random
import ./plain
import ./samples { pick }

fn location(path: Str) -> Location { Location.of(path) else panic("the test's paths have roots") }

fn stands_for(pattern: Str, file: Str) -> Bool? {
  answer = (try Sequence.of(location(pattern))).is_covered_by(location(file).key())
  expect is_covered(location(pattern), location(file).key()) == answer
  answer
}

test stands_for {
  "/a.####.exr", "/a.0012.exr"                    => true
  "/a.####.exr", "/a.12345.exr"                   => true
  "/a.####.exr", "/a.-012.exr"                    => true
  "/a.####.exr", "/a.012.exr"                     => false
  "/a.####.exr", "/a.00012.exr"                   => false
  "/a.####.exr", "/a.0012.exr.bak"                => false
  "/a.####.exr", "/a.00x2.exr"                    => false
  "/a.####.exr", "/A.0012.exr"                    => false
  "/a.%d.exr", "/a.0.exr"                         => true
  "/a%d.exr", "/a-0.exr"                          => false
  "/a####.exr", "/a-000.exr"                      => false
  "/a.$F.exr", "/a.07.exr"                        => false
  "/a.$F.exr", "/a..exr"                          => false
  "/a.<UDIM>.tx", "/a.1001.tx"                    => true
  "/a.<UDIM>.tx", "/a.1000.tx"                    => false
  "/a.<UDIM>.tx", "/a.-999.tx"                    => false
  "/v2##1.exr", "/v2071.exr"                      => true
  "/####/a.<UDIM>.$F2.tx", "/0003/a.1012.03.tx"   => true
  "/cache/%03d", "/cache/007/a.vdb"               => true
  `P:\Fx\A.$F4.<UDIM>.Tx`, "p:/fx/a.0001.1001.TX" => true
  "/b.##5.exr", "/b.075.exr"                      => true
  "/take #2/a.#.exr", "/take #2/a.7.exr"          => true
  "/take #2/a.#.exr", "/take 12/a.7.exr"          => false
  "/take #2.mov", "/take 12.mov"                  => none
  "/my%20door/%04x/50%/$FPS/<a>.exr", "/a"        => none
  "/a.%099999999999999999999d", "/a"              => none
  "/a.$F99999999999999999999", "/a"               => none
  "/$F_DIR/a.exr", "/1_DIR/a.exr"                 => true
}

test "a frame matches every spelling of its padding, and no other that pads" (
  frame: u16,
  padding: u8,
  zero_count: u8,
) {
  (width, zeros) = (Int(padding) % 25, "0".repeat(Int(zero_count) % 25))
  pattern = each("#".repeat(max(width, 1)), "%0{zeros}{width}d", "$F{width}", "$F{zeros}{width}")
  for other_width in 1..=25 {
    number = Int(frame).zero_pad(other_width)
    expect stands_for("/a.{pattern}.exr", "/a.{number}.exr")
      == (number == Int(frame).zero_pad(width))
  }
}

test "many placeholders in a row don't take forever" {
  expect stands_for("/{"%d".repeat(30)}x", "/{"1".repeat(60)}y") == false
}

fn lowered(names: Str) -> Text {
  var bytes = copy names.bytes
  lower_outside_variables(edit bytes)
  bytes.utf8_lossy()
}

test lowered {
  ""                          => ""
  "Hero/Skin.TX"              => "hero/skin.tx"
  "ÉTÉ_V2/@[A-Z] Sky.HDR"     => "ÉtÉ_v2/@[a-z] sky.hdr"
  "Skin.<UDIM>.TX"            => "skin.<UDIM>.tx"
  "V$F/A.$F4X.####.%04dB.$F"  => "v$F/a.$F4X.####.%04db.$F"
  "<<UDIM><UDIM>$$F$F2"       => "<<UDIM><UDIM>$$F$F2"
  "$FPS/<Udim>/UDIM/<UDIM/$f" => "$FPS/<Udim>/udim/<UDIM/$f"
  "100%Done/A.%04D"           => "100%done/a.%04d"
  `A${B.C}D${E/F}G`           => `a${B.C}d${E/f}g`
  `<A${B>C}D${E<F}G>`         => `<A${B>c}d${E<F}g>`
  `$A_1B-C$$D$ÉF$`            => `$A_1B-c$$D$Éf$`
  `$A${B.C}$D<E.F>G`          => `$A${B.C}$D<E.F>g`
}

const name_pieces: [Str] = [
  "<UDIM>",
  "<",
  "UDIM>",
  "$F",
  "$",
  "F",
  "#",
  "%",
  "%0",
  "4",
  "d",
  "D",
  "É",
  "/",
  ".",
  "$\{",
  "\{",
  "\}",
  "_",
]

test "names are lowered as the plain version lowers each" (seed: u32) {
  var rng = random.new(seed)
  names = List.filled_by(rng.below(80), _ => pick(edit rng, name_pieces)).join("")
  expect lowered(names) == names.split('/').map(name => plain.in_lower_case(name)).join("/")
}

const plain_pieces: [Str] = [".Exr", "V2_A", " É", `}B`, ">C", `{D}`, "#E", "%04D", "/", "/Hero"]

fn any_run(edit rng: random.Rng, pieces: [Str]) -> Text {
  List.filled_by(rng.below(12), _ => pick(edit rng, pieces)).join("")
}

// The answer is known from how the names are built, and owes nothing to any reading of them.
test "every variable comes through as it was written, and all else is lowered" (seed: u32) {
  var rng = random.new(seed), names = "", expected = ""
  for _ in 0..rng.below(12) {
    in_braces = `${` + any_run(edit rng, ["F", "a", ".", " ", "$", `{`, "<", ">"])
    in_angles = "<" + any_run(edit rng, ["UDIM", "a", ".", " ", "$", `{`, `}`, "<"])
    kept = match rng.below(5) {
      0 => in_braces + pick(edit rng, [`}`, "/"])
      1 => in_angles + pick(edit rng, [">", "/"])
      else => "$" + any_run(edit rng, ["F", "OS", "a", "4", "_"]) + pick(edit rng, [".", "$-", "/"])
    }

    rest = any_run(edit rng, plain_pieces)
    names.add(kept + rest)
    expected.add(kept + rest.lower_ascii())
  }

  expect lowered(names) == expected
}
