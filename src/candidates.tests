import ./fixtures { wanted_of }

fn offered(path: Str, folder: Str, line: Str) -> Text? {
  wanted_of(path, [folder]).offers_in(line).first()?.candidate.path.utf8_lossy()
}

test "only a line inside a folder counts, by whole names and as in a lookup" {
  expect offered("/old/a.exr", each("/", "/lib", "/lib/", "/x/../lib"), "/lib/a.exr")
    == "/lib/a.exr"
  expect offered("/old/a.exr", each("/li", "/Lib", "/lib/a.exr", "//lib"), "/lib/a.exr") is none
  expect offered("/old/a.exr", "/lib", each("/lib/../a.exr", `/lib\x/a.exr`)) is none
  expect offered("/old/a.exr", "/", "//nas/lib/a.exr") is none
  expect offered("/old/a.exr", "q:/LIB", `\\?\Q:\lib\a.exr`) == `\\?\Q:\lib\a.exr`
  expect offered("/old/a.exr", "/v##", "/v01/a.exr") is none
  expect offered("/old/a.exr", "/v##", "/v##/a.exr") == "/v##/a.exr"
}

test "a candidate is spelled as its line is" {
  expect offered(`C:\A.$F4.exr`, "/", "/lib//x/../a.0001.EXR\r\n") == "/lib//x/../a.$F4.EXR"
}

test "a line offers nothing if it has a control character, or doesn't end in the name" {
  line = each("/a\tb/a.exr", "/\t/../a.exr", "/a.exr/", "/a.exr/.", "/a.exr/b", `/lib\a.exr`, "/")
  expect offered("/old/a.exr", "/", line) is none
}

test "some paths aren't tried" {
  expect offered("/world/body", "/", "/lib/body") is none
  expect offered(each("/old/a.x/", `C:\a.x\`, "/old/#/a.x", "/a.x/.."), "/", "/lib/1/a.x") is none
  expect offered(each("/take #2/a.x", "/old/#/../a.x"), "/", "/lib/a.x") == "/lib/a.x"
  expect offered(`/old/a.x\`, "/", `/lib/a.x\`) == `/lib/a.x\`
}

test "a folder has to be an absolute path" {
  var folders = RelinkFolders()
  expect not folders.add(each("", "lib", "P:", `\lib`, "/a\tb"))
}
