test is_path {
  "/mnt/show/wood.exr"    => true
  "/a"                    => true
  `P:\show\wood.exr`      => true
  "p:/"                   => true
  `\\server\show`         => true
  "//server/show"         => true
  "/mnt/forêt d'été.exr"  => true
  ""                      => false
  "/"                     => false
  `\\`                    => false
  `\show\wood.exr`        => false
  "P:wood.exr"            => false
  "4:/3"                  => false
  "tex/wood.exr"          => false
  "see /mnt/show"         => false
  "https://example.com/a" => false
  "/* a script */\nrun()" => false
}

fn key_of(path: Str) -> Text? { (try Location.of(path)).key().utf8_lossy() }

test key_of {
  "/"                  => "/"
  "/Show/tex"          => "/Show/tex/"
  `/show\tex//./a/`    => "/show/tex/a/"
  "/show/shots/../tex" => "/show/tex/"
  "/../.../..a"        => "/.../..a/"
  `P:\Show\..\..\Tex`  => "p:/tex/"
  `\\Server\Show`      => `\/server/show/`
  "//server/show"      => `\/server/show/`
  "show/tex"           => none
}

test "a slash is found at any position in a block" {
  name = "n".repeat(each(1..140))
  expect key_of("/{name}\\{name}") == "/{name}/{name}/"
}
