#!/bin/sh
# Tries the built program, $PROGRAM, on a scene that's written out byte by byte, and on the demo.
set -eu

printf 'SCN1\024\0\0\0\0\0\0\0STRS\010\0\0\0\0\0\0\0\004\0\0\0/a/b' > tiny.scene
"$PROGRAM" list tiny.scene > listed
printf '28\t/a/b\n' | diff - listed

# README.md's example.
demo=$(dirname "$0")/../demo
python3 "$demo/make_scene.py" > shot.scene
code=0
"$PROGRAM" move shot.scene -m "$demo/studio.map" -l "$demo/listing.txt" -o moved.scene > missing || code=$?
test "$code" = 1
diff - missing <<'END'
/mnt/show/cache/smoke.####.vdb
C:\Users\ana\Desktop\logo.png
END

"$PROGRAM" list moved.scene | cut -f 2 > listed
diff - listed <<'END'
/mnt/show/textures/dusk.hdr
/mnt/show/cache/fire.%04d.vdb
/mnt/show/cache/smoke.####.vdb
/fast/tex/skin.<UDIM>.tx
C:\Users\ana\Desktop\logo.png
END
grep -qF 'P:\show\tex\only_vertices.tx' moved.scene

# The listing or the map can come from a pipe, and the output can be a link.
ln -s linked.scene link
cat "$demo/listing.txt" | "$PROGRAM" move shot.scene -m "$demo/studio.map" -l /dev/stdin -o link | diff missing -
cmp linked.scene moved.scene
cat "$demo/studio.map" | "$PROGRAM" move shot.scene -m /dev/stdin -l "$demo/listing.txt" -o link | diff missing -

# Relinking takes a pipe too, and a folder that isn't UTF-8 is reported by its very bytes.
folder=$(printf '/caf\351')
echo "$folder/Smoke.0001.vdb" | cat - "$demo/listing.txt" |
  "$PROGRAM" move shot.scene -m "$demo/studio.map" -l /dev/stdin -o link --relink "$folder" 2> report |
  grep -xF 'C:\Users\ana\Desktop\logo.png'
diff - report <<END
relinked /mnt/show/cache/smoke.####.vdb => $folder/Smoke.####.vdb
moved 4 of 5 paths; relinked 1 asset; 1 asset is missing
END

# A report that can't be written is an error, but the scene and the missing list aren't lost with it.
echo /lib/smoke.0001.vdb | cat - "$demo/listing.txt" > library
code=0
"$PROGRAM" move shot.scene -m "$demo/studio.map" -l library -o relinked.scene --relink /lib > absent 2> /dev/full || code=$?
test "$code" = 2
tail -n 1 missing | diff - absent
"$PROGRAM" list relinked.scene | grep -qF '/lib/smoke.####.vdb'

# A run that has no such report keeps its exit code.
code=0
"$PROGRAM" move shot.scene -m "$demo/studio.map" -l library -o relinked.scene --relink /none > absent 2> /dev/full || code=$?
test "$code" = 1

# A small film set, which still has many pieces and batches.
python3 "$(dirname "$0")/../slow/film_set.py" 40000

code=0
"$PROGRAM" move shot.scene 2> usage || code=$?
test "$code" = 2
