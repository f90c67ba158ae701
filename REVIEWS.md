# Reviews

## 2027-01-08, at e25db00
**No bug found.** The gaps below were all seen in the built program.

### What was tried
- 12,000 random moves, compared with a model written in Python for this review. They mixed every root, long paths, `..`, adjoining patterns, Latin-1, `--lower-case`, `--relink` and piped listings. The scene's bytes, the missing list, the report and the exit code all agreed.
- The 3 GB film set in its four forms (4 to 7 s each), 3 million levels of nesting, a line with 20 million paths, 200,000 mappings, and 2 million candidates of one name (about 2 s at most). 5,000 `--relink` folders took 7 s on 2 million lines.
- A scene cut at every byte, and one edited, shortened or replaced between the two readings of `--relink`. A kill, a failing write, and six moves to one output at once.
- `--out` as a link, an input under another name, a device and a 255-byte name. Byte order marks, CR LF, file names that aren't UTF-8, the missing list piped back in, and pipes that stall for two minutes.

### For the owner to decide
The worst come first. Most follow from a ticket or a stated rule.

1. **`--relink` can point a render's output at another shot's frames.** With only `/mnt/show/sh010/render/beauty.0001.exr` listed, `/mnt/show/sh020/render/beauty.####.exr` became `/mnt/show/sh010/render/beauty.####.exr`, with exit 0. A render would then overwrite sh010. The report shows the change, but README.md's warning doesn't mention outputs.
2. **A name that looks like a pattern can be relinked to a file that doesn't exist.** With only `/lib/C4.wav` listed, `/old/C#.wav` became `/lib/C#.wav`, with exit 0. And nothing in a real folder such as `/mnt/C#` is ever relinked.
3. **`--lower-case` can merge two files with no warning.** With `/old => /new`, both `/old/A.tx` and `/old/a.tx` became `/new/a.tx`, with exit 0, though `/new/A.tx` was listed too.
4. **`--lower-case` breaks variables that aren't among the patterns.** `$OS.${F4}.<UVTILE>.exr` became `$os.${f4}.<uvtile>.exr`. It also makes patterns, as NOTES.md asks about: `a.%04D.exr` passed for present by `a.0001.exr`, and `100%Done/a.exr` is relinked only without the option.
5. **A second `--listing` silently replaces the first.** With `/mnt/show/a.exr` in the first and `/lib/a.exr` in the second, `--relink /` moved that asset to `/lib/a.exr`, with exit 0. A second `--map` is accepted too.
6. **README.md's `find -type f` leaves out symbolic links.** A working `show/latest/a.exr` was taken for missing, and relinked to `show/v3/a.exr`, which pins its version. `latest/../a.exr` is also shortened as if `latest` were no link.
7. **A quoted share with unescaped backslashes is passed over.** By FORMAT.md, `"\\nas\lib\a.exr"` stands for `\nas\lib\a.exr`, which has no root. It was neither moved nor reported, with exit 0.
8. **The report of relinking can be lost.** With `2>/dev/full`, 200,000 assets were relinked with exit 0. A missing list that can't be written gives exit 2.
9. **An edit that keeps a scene's size and modification time isn't noticed.** During `--relink`, `a.exr` was changed to the unlisted `z.exr` and the time was put back. The output had `z.exr`, with exit 0. README.md said that any edit is refused, and now gives this limit. It isn't counted as a bug, since the time had to be reset on purpose.
10. **A comment after a mapping goes into the paths.** `P:\show => /mnt/show # main` wrote `/mnt/show # main/a.exr`. That's reported as missing.

The limits that the owner has already accepted are as README.md gives them: gaps in a sequence, strings such as `/world/camera`, and Shift-JIS. `--lower-case` breaks more Shift-JIS names, since it lowers a second byte that's a letter.
