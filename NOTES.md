# Notes

## Rules that must always hold
1. The longest mapping that matches whole folder names wins, with or without the long-path prefix or `--lower-case`. A mapping for `/show/tex` never moves `/show/textures`.
2. The moved scene opens, whatever the options: every length around a changed path is correct.
3. Nothing but paths and their lengths changes. Geometry, comments and other strings are untouched, even where they look like a path.
4. No path is overlooked or made up: the paths found are those of a plain walk of the file.
5. A frame pattern, such as `####`, `%04d`, `$F4` or `<UDIM>`, always comes through as it was written. A variable, such as `$OS`, comes through mappings and `--lower-case` as it was written.
6. An asset is on the missing list exactly when the listing doesn't have it, whatever else the scene has.
7. Nobody loses a scene or gets half of one. The inputs aren't changed, and the output is written whole or not at all.
8. A path that no mapping matches is never rewritten, even with `--lower-case`, unless `--relink` relinks it. It's relinked alike with and without `--lower-case`.
9. Relinking never changes a path that's present, and never writes one that's missing or outside the given folders.
10. The order of the listing never decides which place a path is relinked to.
11. Every file that's given as a map or a listing is read, or else the command fails.

## Other rules

### Paths
- `.`, `..` and repeated slashes are worked out from the text alone, before a path is mapped or looked up, and a moved path is written without them. A slash at its end is kept. As on Windows, `..` stops at `P:\` or `\\server\share`.
- A path that starts with `//` or `/\` is on a share, and not under `/`.

### The map and the listing
- A mapping also matches a path that's just its folder. A path is mapped once, so mappings don't chain.
- A comment in a map needs a line of its own. After a mapping, `#` is part of the folder's name.
- A map that sends one folder to two places is refused, even if they only differ in case, in the kind of slash or by a long-path prefix, since a moved path is spelled as its right side is.
- A map and a listing may have empty lines.

### Frame patterns
- A frame number may be negative, and its sign counts toward the width, as in `-012` for `####`. Frame 0 has no sign, so `a-000.exr` isn't one of `a####.exr`. Two patterns in one path needn't stand for the same frame.
- A width above 2^56 makes no pattern, after `$F` or after `%0`. It's plain text.
- A real name may look like a pattern, so each pattern also stands for itself, in a lookup and in relinking. `100%done/fire.####.vdb` is present if `100%done/fire.0001.vdb` is listed. Under `/`, it only does so in its own case, so `/lib/skin.<udim>.tx` offers no candidate for `skin.<UDIM>.tx`.

### Relinking
- A `--relink` folder with a control character is refused, as in a mapping.
- A line of the listing that ends in a slash, `.` or `..` offers no candidate, and one that's just a `--relink` folder isn't inside that folder.
- Candidates are counted by place, whatever their folders look like, since they're real files. So the lines `Q:\$F4\a.exr` and `Q:\$f4\a.exr` offer one.
- When folders are compared, a server and a share are names, and a drive isn't.
- Each spelling of a place is relinked by itself. So `/old/maps.fbm/` stays missing even if `/old/maps.fbm` is relinked, and the report names an asset's first spelling that was relinked or tied.

### Output and errors
- The missing assets are printed in the order of first use, each as the moved scene first spells it.
- The scene is saved before the missing assets are printed, so it stays if printing them fails.
- A damaged scene is refused with the offset of the damage, and `move` writes nothing. `list` may already have printed the paths before it.
- The listing is read after the scene's paths, so a mistake in it only shows then. Nothing is saved, and it's reported ahead of any problem with the scene.
- A `move` that's interrupted or killed leaves a hidden draft beside the output, until the next `move` to that name.
