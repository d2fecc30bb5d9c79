# Notes

## Open questions
- The spec doesn't say whether a walk crosses into other mounted file systems. Here it doesn't unless asked to, since a map of `/` would otherwise take in /proc and every network share.
- The spec says that a region is redrawn *only* when its shapes are too thin, and not that it always is. Here a sliver stays if curing it would move much more of the map than one label is worth.
- Should a map remember the places of things that it no longer shows? Here it doesn't, so what a very large download squeezed into merged tiles may come back elsewhere once the download is removed. Remembering them would make the map's layout grow with its history.
- Is a tree unchanged if the map was saved into it? Saving can make the map's folder take more blocks, and here the next survey shows that. Keeping MAP outside FOLDER avoids it.
- Do maps come from people who can't be trusted? Here they're taken not to: a layout that's forged with its cuts hundreds deep keeps a survey busy for minutes. A limit on the work would leave more slivers.

## Rules that always hold
1. No rectangle covers its sibling or sticks out of its folder.
2. The numbers add up: a folder's total is its own bytes plus its rectangles', and a rectangle's area is its share of the bytes.
3. Data with several hard links is drawn once.
4. If nothing on my disk changed, I get exactly the same picture.
5. Things in a folder stay on the same sides of each other, unless a shape there has become too thin to label. Something new may come between them.
6. A folder that couldn't be read is marked, and no size is made up for it.
7. The program changes no file but the map, and never replaces a file that isn't a map.

## Other rules
- Space used means allocated blocks, as for `du`, so a sparse file is small. Blocks shared by reflinks or snapshots count for each file.
- Symbolic links in the tree count as themselves and aren't followed. FOLDER and MAP may be links.
- A survey isn't a snapshot. A file that's moved during one may be counted twice or missed.
- A folder that's bind-mounted in two places is drawn at the first.
- Hard-linked data goes to the name that's nearest to something on the previous map, so a new link doesn't usually move it. On a first map that's the shallowest name. Ties go by the order of names.
- The map is 1440 by 810 pixels. An item under 2,400 square pixels is merged, but one that has a rectangle keeps it down to 1,200. "N small items" counts files and folders at every depth.
- A folder of nothing but small items is one rectangle, and so is a folder 64 levels down.
- A shape is too thin to label when it's under 14 pixels across. One under 1,000 square pixels needs no label, and causes no redraw. Labels may be turned.
- A redraw may rearrange any part of the folder that has the thin shape, and not only that shape's neighbors.
- An item that loses its rectangle, by being merged, removed or unreadable, is placed as new if it comes back.
- An unreadable folder's own blocks count, since they can be seen from outside it. A folder with an entry that can't be examined is marked too.
- Unreadable folders that merge into one tile share a pin, and so do those in a folder that has no room for another. The key names eight for each pin, and the pin's tooltip names all.
- If FOLDER itself can't be opened, the run fails and the old map stays.
- MAP and unfinished saves of it aren't counted, even if they're inside FOLDER. Other maps are, and so are other hard links to MAP, which keep the old picture.
- MAP has to be a map, an empty file or missing.
- A map with a damaged layout is refused, unless `--fresh` or `--previous` is given. A map of another folder is followed as far as the names match.
