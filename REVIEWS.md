# Reviews

## 2027-01-08, at e25db00
**No bug found.** The gaps below were all seen in the built program.

### What was tried
- 12,000 random moves, compared with a model written in Python for this review. They mixed every root, long paths, `..`, adjoining patterns, Latin-1, `--lower-case`, `--relink` and piped listings. The scene's bytes, the missing list, the report and the exit code all agreed.
- The 3 GB film set in its four forms (4 to 7 s each), 3 million levels of nesting, a line with 20 million paths, 200,000 mappings, and 2 million candidates of one name (about 2 s at most). 5,000 `--relink` folders took 7 s on 2 million lines.
- A scene cut at every byte, and one edited, shortened or replaced between the two readings of `--relink`. A kill, a failing write, and six moves to one output at once.
- `--out` as a link, an input under another name, a device and a 255-byte name. Byte order marks, CR LF, file names that aren't UTF-8, the missing list piped back in, and pipes that stall for two minutes.

### For the owner to decide
The worst come first. Most follow from a ticket or a stated rule.

1. **`--relink` can point a render's output at another shot's frames.** With only `/mnt/show/sh010/render/beauty.0001.exr` listed, `/mnt/show/sh020/render/beauty.####.exr` became `/mnt/show/sh010/render/beauty.####.exr`, with exit 0. A render would then overwrite sh010. The report shows the change, but README.md's warning doesn't mention outputs.
2. **A name that looks like a pattern can be relinked to a file that doesn't exist.** With only `/lib/C4.wav` listed, `/old/C#.wav` became `/lib/C#.wav`, with exit 0. And nothing in a real folder such as `/mnt/C#` is ever relinked.
3. **`--lower-case` can merge two files with no warning.** With `/old => /new`, both `/old/A.tx` and `/old/a.tx` became `/new/a.tx`, with exit 0, though `/new/A.tx` was listed too.
4. **`--lower-case` breaks variables that aren't among the patterns.** `$OS.${F4}.<UVTILE>.exr` became `$os.${f4}.<uvtile>.exr`. It also makes patterns, as NOTES.md asks about: `a.%04D.exr` passed for present by `a.0001.exr`, and `100%Done/a.exr` is relinked only without the option.
5. **A second `--listing` silently replaces the first.** With `/mnt/show/a.exr` in the first and `/lib/a.exr` in the second, `--relink /` moved that asset to `/lib/a.exr`, with exit 0. A second `--map` is accepted too.
6. **README.md's `find -type f` leaves out symbolic links.** A working `show/latest/a.exr` was taken for missing, and relinked to `show/v3/a.exr`, which pins its version. `latest/../a.exr` is also shortened as if `latest` were no link.
7. **A quoted share with unescaped backslashes is passed over.** By FORMAT.md, `"\\nas\lib\a.exr"` stands for `\nas\lib\a.exr`, which has no root. It was neither moved nor reported, with exit 0.
8. **The report of relinking can be lost.** With `2>/dev/full`, 200,000 assets were relinked with exit 0. A missing list that can't be written gives exit 2.
9. **An edit that keeps a scene's size and modification time isn't noticed.** During `--relink`, `a.exr` was changed to the unlisted `z.exr` and the time was put back. The output had `z.exr`, with exit 0. README.md said that any edit is refused, and now gives this limit. It isn't counted as a bug, since the time had to be reset on purpose.
10. **A comment after a mapping goes into the paths.** `P:\show => /mnt/show # main` wrote `/mnt/show # main/a.exr`. That's reported as missing.

The limits that the owner has already accepted are as README.md gives them: gaps in a sequence, strings such as `/world/camera`, and Shift-JIS. `--lower-case` breaks more Shift-JIS names, since it lowers a second byte that's a letter.

## 2027-01-08, at 78835a5
**No bug found.** This review looked where the one above didn't, and its gaps still stand.

### What was tried
- 1,000 random moves of scenes that span many pieces (about 7 MB each), compared with a new Python model. They had crowds of assets that start alike, names of up to 140 bytes, listings of many batches, and 1, 2 or 4 cores. The scene's bytes, the missing list, the report and the exit code all agreed. So did 60 more under valgrind, which has no AVX-512.
- 10,000 scenes with headers, lengths and quotes around the end of a piece, of which 4,400 were damaged. `list` and `move` accepted and refused the same ones as a plain walk, and a refusal left the old output.
- Paths past 5 GB, and a million open chunks, each saved directly and through a link. 30 million tiny chunks, 200 million comments, and 2 million lines against 200,000 assets that are nearly alike (4 s at most). 5 million assets, lowered and relinked, took 16 s.
- Seven signals while the listing was half read, closed and non-blocking standard streams, too few file descriptors, each way to spell an option, and a bad line a million lines into the listing.

### For the owner to decide
The worst come first. Each was seen in the built program.

1. **`--relink` can give different assets the same file.** With only `/lib/tree/diffuse.tx` listed, both `/old/hero/diffuse.tx` and `/old/car/diffuse.tx` became that, with exit 0. The report has both lines, but doesn't point out that they meet.
2. **`--relink` can prefer a scrap of a sequence to the whole.** `/old/hero/s.<UDIM>.tx` went to `/tmp/hero`, which had one tile, and not to `/lib`, which had three. The exit code was 0, and the report gives no counts.
3. **Mappings alone can merge two files with no warning.** With `/show => P:\show`, both `/show/A.tx` and `/show/a.tx` passed for present by one listed `P:\show\a.tx`. Two mappings to one folder merge files too, with exit 0.
4. **A command or a search path that starts with a root is rewritten as one path.** With `/usr => /opt` and `--lower-case`, `/usr/bin/Render -V http://Farm/a` had its flag lowered and its URL cut to `http:/farm/a`. With `P:\show => /mnt/show`, `P:\show\a;P:\show\..\b` became `/mnt/show/a;P:/b`. Each is reported as missing. README.md says that every string with a root is a path, but not what that does to these.
5. **A stored path whose length counts a closing NUL is passed over,** as FORMAT.md has it. A scene with only `P:\show\a.exr` and a NUL gave `moved 0 of 0 paths` and exit 0. An exporter written in C could store every path so.
6. **`$F04` is read as `$F0` and then a plain `4`.** `a.$F04.bgeo` was missing though `a.0001.bgeo` was listed, and present by `a.14.bgeo`. `$F10` is split too, and `$F_DIR` passed for present by `1_DIR`. README.md doesn't say that the width is one digit.
7. **A private scene's copy isn't private.** A scene of mode 600 gave a new output of mode 644. An output that's already there keeps its mode.
8. **On a drive, one missing asset can hide another.** With nothing listed, `P:\s.<UDIM>.tx` and `P:\s.<udim>.tx` were printed as one place. Once `P:\s.1001.tx` was listed, the second showed up as missing.
9. **A mappings file with CR alone for its line ends is one line.** If that starts with a comment, every mapping is ignored with no error.
10. **Accents have to match byte for byte.** `é.tx` was missing, and not relinked, where the listing spelled it as `e` and a combining accent, as a Mac may. And `P:\été\a.tx` took the mapping for `P:\` over that for `P:\Été`, since only ASCII case is ignored.
11. **A quoted string with no root can be held whole.** One of 300 MB took 863 MB of memory if it started with `1:` or `\"`, and 13 MB if it started with `ab`. README.md gives that limit for a string that "starts like a path".
