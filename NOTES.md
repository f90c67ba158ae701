# Notes

## Open questions about the spec
- **Should the masks also run over geometry and stored strings?** The spec has masks find candidates, and the structure confirm them. That's how text is searched. But a chunk's header already says that it's geometry, so it isn't searched at all, and a stored string's length already says where it starts and ends, so its root is tested there. The paths found are the same, for less work.
- **When is a frame sequence missing?** The spec gives a scene no frame range, so a sequence is missing only if the listing has none of its frames. A gap in the middle isn't reported.
- **Which strings are paths?** The spec speaks of path roots, so every string that starts with a root is one, and a relative path isn't. An object's name such as `/world/camera` can't be told from a path, and is reported as missing. A mapping for `/` would also rewrite it, or a JPEG in base64, which starts with `/9j/`.
- **Do any scenes use Shift-JIS, GBK or Big5?** There a character's second byte can be a backslash or a letter. A move to `/` then breaks a name such as `表示.exr`, and two names on a drive can pass for one. A scene doesn't give its encoding, so it would take an option.
- **Should `move` fail where the output's folder can't be synced?** That's where the folder can't be read, or the disk syncs no folders. It now succeeds, and a power cut soon afterward may bring back the old output, whole.

## Rules that must always hold
1. The longest mapping that matches whole folder names wins. A mapping for `/show/tex` never moves `/show/textures`.
2. The moved scene opens: every length around a changed path is correct.
3. Nothing but paths and their lengths changes. Geometry, comments and other strings are untouched, even where they look like a path.
4. No path is overlooked or made up: the paths found are those of a plain walk of the file.
5. A frame pattern such as `####` or `%04d` comes through as it was written.
6. An asset is on the missing list exactly when the listing doesn't have it.
7. I never lose my scene or get half of one. The inputs aren't changed, and the output is written whole or not at all.

## Other rules
- `.`, `..` and repeated slashes are worked out from the text alone, before a path is mapped or looked up, and a moved path is written without them. A slash at its end is kept. As on Windows, `..` stops at `P:\` or `\\server\share`.
- A path that starts with `//` or `/\` is on a share, and not under `/`.
- A mapping also matches a path that's just its folder. A path is mapped once, so mappings don't chain.
- A comment among the mappings needs a line of its own. After a mapping, `#` is part of the folder's name.
- A mappings file that sends one folder to two places is refused. So is a listing with a line that has no root or has a NUL byte. Both may have empty lines and CR LF endings.
- A missing asset is printed once, as the moved scene first spells it, in the order of first use.
- A frame number may be negative, and its sign counts toward the width, as in `-012` for `####`. Frame 0 has no sign, so `a-000.exr` isn't one of `a####.exr`. Two patterns in one path needn't stand for the same frame.
- A real name may look like a pattern, so each pattern also stands for itself. `100%done/fire.####.vdb` is present if `100%done/fire.0001.vdb` is listed.
- A damaged scene is refused with the offset of the damage, and `move` writes nothing. `list` may already have printed the paths before it.
- The listing is read after the scene, so a mistake in it only shows then. Nothing is saved, and it's reported ahead of any problem with the scene.
- The scene is saved before the missing assets are printed, so it stays if printing them fails.
- A `move` that's interrupted or killed leaves a hidden draft beside the output, until the next `move` to that name.
