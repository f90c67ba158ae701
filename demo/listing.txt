/fast/tex/skin.1001.tx
/fast/tex/skin.1002.tx
/mnt/show/cache/fire.0001.vdb
/mnt/show/cache/fire.0002.vdb
/mnt/show/textures/dusk.hdr
