test is_path {
  "/mnt/show/wood.exr"    => true
  "/a"                    => true
  `P:\show\wood.exr`      => true
  "p:/"                   => true
  `\\server\show`         => true
  "//server/show"         => true
  "/mnt/forêt d'été.exr"  => true
  ""                      => false
  "/"                     => false
  `\\`                    => false
  `\show\wood.exr`        => false
  "P:wood.exr"            => false
  "4:/3"                  => false
  "tex/wood.exr"          => false
  "see /mnt/show"         => false
  "https://example.com/a" => false
  "/* a script */\nrun()" => false
}
