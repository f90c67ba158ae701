import random
import ./fixtures { mappings_of }
import ./plain
import ./samples { any_form, any_mappings, any_path, long_form, mappings_text }

const studio = """
  # The order doesn't matter.
  P:\\show\\tex => /mnt/textures
  P:\\show => /mnt/show/

  P:\\show\\tex\\Hero Props=>/fast/hero
  /mnt/show => Q:/again
  /Volumes/cache => \\\\nas\\cache
  /chroot => /
  """

fn Mappings.moved(self, path: Str) -> Text? {
  var location = Location(), out = List<u8>()
  folder = try @move(path, edit location, edit out)
  expect out[..folder.size] == @folders()[folder.number]
  out.utf8_lossy()
}

fn moved_in_studio(path: Str) -> Text? { mappings_of(studio).moved(path) }

test moved_in_studio {
  `P:\show\tex\wood.exr`             => "/mnt/textures/wood.exr"
  `P:\show\textures\wood.exr`        => "/mnt/show/textures/wood.exr"
  `P:\show\tex\Hero Props\cup.exr`   => "/fast/hero/cup.exr"
  `P:\show\tex\Hero Props 2\cup.exr` => "/mnt/textures/Hero Props 2/cup.exr"
  `P:\showreel\a.mov`                => none
  `p:/SHOW\\Tex/Wood.<UDIM>.exr`     => "/mnt/textures/Wood.<UDIM>.exr"
  `P:\show\tex\..\geo\a.$F4.abc`     => "/mnt/show/geo/a.$F4.abc"
  `P:\show\..\other\a.exr`           => none
  `P:\show\tex`                      => "/mnt/textures"
  `P:\show\tex\`                     => "/mnt/textures/"
  "/Volumes/cache/####/a.%04d.vdb"   => `\\nas\cache\####\a.%04d.vdb`
  "/volumes/cache/a.vdb"             => none
  "/chroot/a"                        => "/a"
  "/chroot"                          => "/"
}

fn lowered_in_studio(path: Str) -> Text? { mappings_of(studio, :lower).moved(path) }

test lowered_in_studio {
  `P:\Show\Tex\Oak\Wood.<UDIM>.EXR` => "/mnt/textures/oak/wood.<UDIM>.exr"
  `P:\show\Tex\..\Geo\A.$F`         => "/mnt/show/geo/a.$F"
  `\\?\P:\show\Groom\`              => "/mnt/show/groom/"
  "/mnt/show/A.exr"                 => "Q:/again/a.exr"
  "/mnt/show"                       => "Q:/again"
  "/mnt/SHOW/a.exr"                 => none
  "/Volumes/cache/V$F/A.VDB"        => `\\nas\cache\v$F\a.vdb`
}

test "a mapping for / doesn't move a share" {
  mappings = mappings_of(`/ => Z:\`)
  expect mappings.moved("/a/b") == `Z:\a\b`
  expect mappings.moved("//a/b") is none
}

test "`..` doesn't take a path to another share's mapping" {
  mappings = mappings_of("//nas/show => /mnt/show\n//nas/tex => /mnt/library")
  expect mappings.moved(`\\nas\show\..\tex\a.exr`) == "/mnt/show/tex/a.exr"
}

test "a right side keeps its long-path prefix, and the slash after its root" {
  mappings = mappings_of([`/a => \\?\R:\`, "/b => //?/unc/nas/lib/../x"].join("\n"))
  expect mappings.moved("/a") == `\\?\R:\`
  expect mappings.moved("/b/c") == "//?/unc/nas/lib/x/c"
}

test "a line that isn't a mapping is refused" {
  expect mappings_of(each("/a /b", "/a => /b => /c")) fails :not_a_mapping
  expect mappings_of(each("a => /b", "/a =>", "P: => /b", "/a => /b\tc")) fails :not_absolute
  expect mappings_of("P:\\a => /b\np:/A/ => /c") fails :conflict
  expect mappings_of("P:\\a => /b\np:/A/ => /b/") succeeds
  expect mappings_of("P:/a => /b\n//?/P:/a => /b") succeeds
  expect mappings_of("/a => Q:/b\n/a => //?/Q:/b") fails :conflict
}

test "paths move as in a plain search of every mapping" (seed: u32) {
  var rng = random.new(seed)
  listed = any_mappings(edit rng)
  mappings = mappings_of(mappings_text(listed))
  lowering = mappings_of(mappings_text(listed), :lower)
  for _ in 0..20 {
    path = any_path(edit rng)
    expect mappings.moved(path) == plain.moved(path, listed)
    expect lowering.moved(path) == plain.moved(path, listed, lower_case: true)
  }
}

test "a long-path prefix only matters on a mapping's right side, which passes it on" (seed: u32) {
  var rng = random.new(seed)
  short = any_mappings(edit rng)
  mixed = short.map(it => plain.Mapping { ..it, from: any_form(edit rng, it.from) })
  long = mixed.map(it => plain.Mapping { ..it, to: long_form(it.to) })
  (to_short, to_long) = (mappings_of(mappings_text(mixed)), mappings_of(mappings_text(long)))
  for _ in 0..20 {
    path = any_path(edit rng)
    expected = plain.moved(path, short)
    expect to_short.moved(any_form(edit rng, path)) == expected
    expect to_long.moved(any_form(edit rng, path)) == expected.map(moved => long_form(moved))
  }
}
