# From the Windows workstations to the Linux ones.
P:\show     => /mnt/show
P:\show\tex => /fast/tex
