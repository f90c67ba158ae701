# The scene format

A scene file is one `SCN1` chunk, with nothing after it. Numbers are unsigned and little-endian, and there's no padding.

| Bytes | A chunk has |
|-|-|
| 4 | its tag, in capital letters and digits |
| 8 | the length of its body |
| the rest | its body |

| Tag | Body |
|-|-|
| `SCN1`, `GRUP` | Chunks, which fill it exactly. They can nest to any depth. |
| `STRS` | Strings, which fill it exactly. Each is a 4-byte length and then that many bytes. |
| `TEXT` | Lines of text, with quoted strings in them. |
| any other, such as `GEOM` | Data that holds no paths, whatever it looks like. |

## Text
    texture "C:\\show\\tex\\wood.####.exr"  # was "/old/wood.exr"

- A string runs from one `"` to the next, and has to end on its line, within its chunk. A line ends at LF.
- `\"` stands for a quote and `\\` for a backslash, so neither starts or ends a string. Any other backslash stands for itself.
- A `#` outside a string starts a comment, which runs to the end of the line and holds no strings.

## Paths
A whole string, quoted or stored, is a path if it starts with a root, has no ASCII control characters, and isn't just slashes. It's read as bytes, so any encoding will do in which a byte below 128 is always ASCII, as in UTF-8 or Latin-1. Both `/` and `\` are slashes, though README.md has a rule for looking up a path under `/`.

| Root | Example |
|-|-|
| a drive letter, a colon and a slash | `P:\show\wood.exr`, `P:/show/wood.exr` |
| two slashes, for a network share | `\\server\show\wood.exr`, `//server/show/wood.exr` |
| one `/` | `/mnt/show/wood.exr` |

A Windows long path, such as `\\?\P:\show\wood.exr`, starts with two slashes, so it's a path too. README.md says where it leads.
