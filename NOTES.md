# Notes

## Open questions
None.

## Rules that always hold
1. No rectangle covers its sibling or sticks out of its folder.
2. The numbers add up: a folder's total is its own bytes plus its rectangles', and a rectangle's area is its share of the bytes.
3. Data with several hard links is drawn once.
4. If nothing on my disk changed, I get exactly the same file, however much is hidden.
5. Things in a folder stay on the same sides of each other, unless a shape there has become too thin to label. Something new may come between them.
6. A folder that couldn't be read is marked, and no size is made up for it.
7. The program changes no file but the map, and never replaces a file that isn't a map.
8. A thing that was only out of sight comes back on the same sides of its siblings, unless that part of its folder was redrawn for a thin shape, or the limit was passed.
9. What's remembered never takes area or changes a byte count.
10. No history leads to a map that the program then refuses.

## Other rules
- Space used means allocated blocks, as for `du`, so a sparse file is small. Blocks shared by reflinks or snapshots count for each file.
- Symbolic links in the tree count as themselves and aren't followed. FOLDER and MAP may be links.
- A survey isn't a snapshot. A file that's moved during one may be counted twice or missed.
- Other mounts are marked, and not entered by default. Only folders are checked for this, so a file that's mounted by itself is counted.
- A folder that's bind-mounted in two places is drawn at the first, and counts as gone from the second.
- Hard-linked data goes to the name that's nearest to something that the previous map drew, so a new link doesn't usually move it. On a first map that's the shallowest name. Ties go by the order of names.
- The map is 1440 by 810 pixels. An item under 2,400 square pixels is merged, but one that has a rectangle keeps it down to 1,200. "N small items" counts files and folders at every depth.
- A folder of nothing but small items is one rectangle, and so is a folder 64 levels down.
- A shape is too thin to label when it's under 14 pixels across. One under 1,000 square pixels needs no label, and causes no redraw. Labels may be turned.
- A redraw may rearrange any part of the folder that has the thin shape, and not only that shape's neighbors.
- A sliver may stay if curing it would move much of the map.
- A file or folder that has had a rectangle is *hidden* while it has none, but isn't known to be gone. It may be merged, or be inside something that's merged, drawn whole, unreadable, or another file system that wasn't entered.
- A hidden thing's place is remembered through any number of surveys. It comes back on the same sides of its siblings, hidden or not, as when they were last drawn together, and a folder comes back with its inner layout at every depth.
- What was hidden in a part of a folder that's redrawn, meanwhile or on the return, may come back elsewhere. It stays near a former neighbor if it can.
- A hidden thing has no label and causes no redraw, and it needs 2,400 square pixels to come back.
- A thing is gone when the nearest folder above it was read in full and has no such name. It's then forgotten with all below it, and is placed as new if the name returns. Nothing that's missing from a marked folder counts as gone.
- Past the limit of 1,000 hidden things, those that have been hidden longest are forgotten first. Of those that were hidden by one survey, the deepest go first.
- `--fresh` forgets all that's hidden, and `--previous` takes what the other map remembers.
- An unreadable folder's own blocks count, since they can be seen from outside it. A folder with an entry that can't be examined is marked too.
- Unreadable folders that merge into one tile share a pin, and so do those in a folder that has no room for another. The key names eight for each pin, and the pin's tooltip names all.
- If FOLDER itself can't be opened, the run fails and the old map stays.
- MAP and unfinished saves of it aren't counted, even if they're inside FOLDER. Other maps are, and so are other hard links to MAP, which keep the old picture.
- If saving MAP enlarges a folder in the tree, the tree has changed.
- MAP has to be a map, an empty file or missing.
- A map with a damaged layout is refused, unless `--fresh` or `--previous` is given. A map of another folder is followed as far as the names match.
- Maps from earlier builds are followed.
- Maps are taken to come from people whom I trust. A forged layout can keep a survey busy for minutes.
