# An eclipse brings a rush of edits, mostly to the second half of the alphabet.
0s     Aardvark | fix a typo
1s     Moon | add the date of today's eclipse
2s     Solar eclipse | it has begun
3s     Corona | add a photo
4s     Moon | correct the date
5s     Solar eclipse | first contact
6s     Baily's beads | new section
7s     Sun | vandalism
8s     Sun | revert
9s     Moon | cite a source
10s    Solar eclipse | totality
11s    Umbra | add a diagram
12s    Corona | a better photo
13s    Moon | trim the introduction
14s    Solar eclipse | third contact
15s    Sun | protect the page
16s    Umbra | label the diagram
17s    Baily's beads | add a video
18s    Moon | update the infobox
20s    Solar eclipse | it's over
22s    Corona | copy edit
25s    Solar eclipse | put it in the past tense
28s    Aardvark | they slept through it
