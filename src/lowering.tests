import random
import ./plain
import ./samples { pick }

fn lowered(names: Str) -> Text {
  var bytes = copy names.bytes
  lower_outside_variables(edit bytes)
  bytes.utf8_lossy()
}

test lowered {
  ""                          => ""
  "Hero/Skin.TX"              => "hero/skin.tx"
  "ÉTÉ_V2/@[A-Z] Sky.HDR"     => "ÉtÉ_v2/@[a-z] sky.hdr"
  "Skin.<UDIM>.TX"            => "skin.<UDIM>.tx"
  "V$F/A.$F4X.####.%04dB.$F"  => "v$F/a.$F4X.####.%04db.$F"
  "<<UDIM><UDIM>$$F$F2"       => "<<UDIM><UDIM>$$F$F2"
  "$FPS/<Udim>/UDIM/<UDIM/$f" => "$FPS/<Udim>/udim/<UDIM/$f"
  "100%Done/A.%04D"           => "100%done/a.%04d"
  `A${B.C}D${E/F}G`           => `a${B.C}d${E/f}g`
  `<A${B>C}D${E<F}G>`         => `<A${B>c}d${E<F}g>`
  `$A_1B-C$$D$ÉF$`            => `$A_1B-c$$D$Éf$`
  `$A${B.C}$D<E.F>G`          => `$A${B.C}$D<E.F>g`
}

const name_pieces: [Str] = [
  "<UDIM>",
  "<",
  "UDIM>",
  "$F",
  "$",
  "F",
  "#",
  "%",
  "%0",
  "4",
  "d",
  "D",
  "É",
  "/",
  ".",
  "$\{",
  "\{",
  "\}",
  "_",
]

test "names are lowered as the plain version lowers each" (seed: u32) {
  var rng = random.new(seed)
  names = List.filled_by(rng.below(80), _ => pick(edit rng, name_pieces)).join("")
  expect lowered(names) == names.split('/').map(name => plain.in_lower_case(name)).join("/")
}

const plain_pieces: [Str] = [".Exr", "V2_A", " É", `}B`, ">C", `{D}`, "#E", "%04D", "/", "/Hero"]

fn any_run(edit rng: random.Rng, pieces: [Str]) -> Text {
  List.filled_by(rng.below(12), _ => pick(edit rng, pieces)).join("")
}

// The answer is known from how the names are built, and owes nothing to any reading of them.
test "every variable comes through as it was written, and all else is lowered" (seed: u32) {
  var rng = random.new(seed), names = "", expected = ""
  for _ in 0..rng.below(12) {
    in_braces = `${` + any_run(edit rng, ["F", "a", ".", " ", "$", `{`, "<", ">"])
    in_angles = "<" + any_run(edit rng, ["UDIM", "a", ".", " ", "$", `{`, `}`, "<"])
    kept = match rng.below(5) {
      0 => in_braces + pick(edit rng, [`}`, "/"])
      1 => in_angles + pick(edit rng, [">", "/"])
      else => "$" + any_run(edit rng, ["F", "OS", "a", "4", "_"]) + pick(edit rng, [".", "$-", "/"])
    }

    rest = any_run(edit rng, plain_pieces)
    names.add(kept + rest)
    expected.add(kept + rest.lower_ascii())
  }

  expect lowered(names) == expected
}
