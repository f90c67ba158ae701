import random
import ./plain
import ./samples { any_path, pick }

test is_path {
  "/mnt/show/wood.exr"    => true
  "/a"                    => true
  `P:\show\wood.exr`      => true
  "p:/"                   => true
  `\\server\show`         => true
  "//server/show"         => true
  "/mnt/forêt d'été.exr"  => true
  ""                      => false
  "/"                     => false
  `\\`                    => false
  `\show\wood.exr`        => false
  "P:wood.exr"            => false
  "4:/3"                  => false
  "tex/wood.exr"          => false
  "see /mnt/show"         => false
  "https://example.com/a" => false
  "/* a script */\nrun()" => false
}

fn key_of(path: Str) -> Text? { (try Location.of(path)).key().utf8_lossy() }
fn loose_key_of(path: Str) -> Text? { (try Location.of(path, :either_slash)).key().utf8_lossy() }

test key_of {
  "/"                    => "/"
  "/Show/tex"            => "/Show/tex/"
  `/show\tex//./a/`      => `/show\tex/a/`
  `/show/a\..\b\`        => `/show/a\..\b\/`
  `/show/a\b/../c`       => "/show/c/"
  `/\server\show`        => `\/server/show/`
  "/show/shots/../tex"   => "/show/tex/"
  "/../.../..a"          => "/.../..a/"
  `P:\Show\..\..\Tex`    => "p:/tex/"
  `\\Server\Show`        => `\/server/show/`
  "//server/show"        => `\/server/show/`
  `\\?\P:\Show\..\..\a`  => "p:/a/"
  `/\?/p:\`              => "p:/"
  `\\?\uNc\Nas\Lib\..\a` => `\/nas/lib/a/`
  `\\?\P:`               => `\/?/p:/`
  `\\?\P:a\b`            => `\/?/p:a/b/`
  `\\?\4:\a`             => `\/?/4:/a/`
  `\\?\\P:\a`            => `\/?/p:/a/`
  `\\?\UNC`              => `\/?/unc/`
  `\\?\UNCLE\a\..\..`    => `\/?/uncle/`
  `\\.\P:\a`             => `\/p:/a/`
  `\\.\UNC\nas\lib`      => `\/unc/nas/lib/`
  "/?/P:/a"              => "/?/P:/a/"
  "show/tex"             => none
}

test loose_key_of {
  `/show\tex//./a/` => "/show/tex/a/"
  `/show/a\..\b\`   => "/show/b/"
}

test "a path on a share leads where it would on a drive that's mapped to that share" (seed: u32) {
  var rng = random.new(seed)
  steps = List.filled_by(rng.below(8), _ => pick(edit rng, ["..", "..", ".", "", "a", "B"]))
  rest = steps.join(each("/", `\`))
  expect key_of(each(`\\nas\show\`, "//NAS//show/") + rest)
    == key_of(`P:\` + rest)?.replace("p:/", `\/nas/show/`)
}

test "a slash is found at any position in a block" {
  name = "n".repeat(each(1..140))
  expect loose_key_of("/{name}\\{name}") == "/{name}/{name}/"
  expect key_of("p:/{name}\\{name}") == "p:/{name}/{name}/"
  expect key_of("/{name}\\{name}") == "/{name}\\{name}/"
}

test "a special name is found at any position in a block" {
  name = "n".repeat(each(22..70))
  expect key_of("/{name}/{each("", ".", "a/..")}/b") == "/{name}/b/"
  expect key_of("/{name}/{each("", ".", "a/..", "./", "/")}") == "/{name}/"
}

test "a location keeps nothing of the paths that it read before" (seed: u32) {
  var rng = random.new(seed), location = Location()
  for _ in 0..20 {
    path = any_path(edit rng, max_names: rng.below(50))
    separators = Separators.all[rng.below(2)]
    expect location.read(path, separators)
    meant = if separators is :native { copy path } else { plain.loose(path) }
    for (bytes, parts) in [
      (location.normal(), plain.parts(meant)),
      (location.key(), plain.comparable_parts(meant)),
    ] {
      root = parts[0].replace("//", `\/`)
      expect bytes.utf8_lossy() == root + parts[1..].map(name => "{name}/").join("")
    }
  }
}
