# Notes

## Rules that always hold
1. No rectangle covers its sibling or sticks out of its folder.
2. The numbers add up: a folder's total is its own bytes plus its rectangles', and a rectangle's area is its share of the bytes. What's skipped or only remembered takes no area and changes no byte count.
3. Data with several hard links is drawn once, and returns to its name when that name was only out of sight, unless a limit in README.md was passed.
4. If nothing on my disk changed, the same command gives exactly the same file, marks included, however much is hidden and whatever the order of the `--skip` options.
5. Things in a folder, drawn or hidden, stay on the same sides of each other, unless a shape there has become too thin to label or the limit on hidden things was passed. Something new may come between them.
6. A folder that couldn't be read has a pin, unless it's skipped, and no size is made up for it.
7. The program changes no file but the map, and never replaces a file that isn't a map. The limits in package.stet guard this, and they stay, since my files matter more than the speed of a very deep tree.
8. No history leads to a map that the program then refuses.
9. A report's lines add up exactly to its total, which is this map's total less the earlier one's.
10. A report invents nothing, even from a damaged map, unless an earlier build wrote that map. An unchanged disk, surveyed with the same options, gives only a total of 0. What couldn't be seen or was skipped is never called new or gone, and nothing that was only left out is called gone.
11. Marks of changes take no area, move nothing and cover no pin.
12. A skipped folder is never opened.
13. Making or removing a file in a folder during a survey never costs the things beside it, at any depth.

## Other rules

### The walk
- Space used means allocated blocks, as for `du`, so a sparse file is small. Blocks shared by reflinks or snapshots count for each file.
- Symbolic links in the tree count as themselves and aren't followed. FOLDER and MAP may be links.
- A survey isn't a snapshot. A file that's moved during one may be counted twice or missed.
- If FOLDER itself can't be opened, the run fails and the old map stays.
- An unreadable folder's own blocks count, since they can be seen from outside it. A folder with an entry that can't be examined gets a pin too.
- A folder that's over 64 levels down gets a pin, as busy, if it's moved or removed while the walk is below it, and the rest of it can't be reached.
- Only folders are checked for being other mounts, so a file that's mounted by itself is counted.
- A folder that's bind-mounted in two places is drawn at the first. If the earlier map recorded it at the second, its line there is `unseen`.

### Skipping
- Doubled slashes and names that are just `.` make no difference anywhere in a PATH.
- The legend's `Left out` lines come after the pins and before the changes, in the byte order of their paths without the last slash.
- A PATH that isn't found is named once, in its plain form, in the same order. Nothing was skipped there, so a PATH inside it is named too.
- A PATH inside a folder that couldn't be listed, or wasn't entered, isn't found. One that its folder lists is found, even if it can't be examined.
- MAP is never found, since it isn't counted anyway, and a first survey has to match the next.
- MAP may be in a skipped folder. Saving it uses that folder, but the walk doesn't.
- Skipping goes by path. A skipped folder that's also bind-mounted elsewhere in the tree is drawn there.

### Hard links
- Hard-linked data that has no remembered name in sight goes to the name that's nearest to something that the previous map drew, so a new link doesn't usually move it. On a first map that's the shallowest name. Ties go by the order of names.
- If the name that stands in for another goes out of sight too, the data goes to whichever of those in sight had it first. A name is forgotten once it's seen to be gone, or to have no hard-linked data. What's remembered is the path, so a file that's put there meanwhile inherits it.
- Over 31 levels down, a name is taken to be out of sight, and not gone, while anything in the same folder at level 31 has a pin or is skipped.

### The picture
- The map is 1440 by 810 pixels. An item under 2,400 square pixels is merged, or stays hidden, but one that has a rectangle keeps it down to 1,200. "N small items" counts files and folders at every depth.
- A folder of nothing but small items is one rectangle, and so is a folder 64 levels down.
- Labels may be turned. A shape under 1,000 square pixels needs no label and causes no redraw, and nor does a hidden thing.
- A redraw may rearrange any part of the folder that has the sliver, and not only that shape's neighbors. A sliver may stay if curing it would move much of the map.
- Unreadable folders that merge into one tile share a pin, and so do those in a folder that has no room for another. The legend names eight for each pin, and the pin's tooltip names all.

### Hidden things
- What's inside a folder that's merged, drawn whole or not entered is hidden too, if it has had a rectangle.
- A hidden thing's place is remembered through any number of surveys, and a folder comes back with its inner layout at every depth.
- What was hidden in a part of a folder that's redrawn, meanwhile or on the return, may come back elsewhere. It stays near a former neighbor if it can.
- A thing is gone when the nearest folder above it was read in full and has no such name. It's then forgotten with all below it, and is placed as new if the name returns. Nothing counts as gone from a folder that has a pin or is skipped.
- Past the limit, of the things that were hidden by one survey, the deepest are forgotten first.

### The map's file
- MAP has to be a map, an empty file or missing.
- MAP's unfinished saves aren't counted. Other maps are, and so are other hard links to MAP, which keep the old picture.
- If saving MAP enlarges a folder in the tree, the tree has changed.
- `--fresh` also forgets the names of hard-linked data, and `--previous` takes what the other map remembers.
- A `--previous` map that's missing is a failure, even with `--changes`.
- A MAP with a damaged layout is refused, unless `--fresh` or `--previous` is given. A map with a damaged record is refused with `--changes`, and followed without it.
- Builds from before there were checksums refuse today's maps.
- Maps are taken to come from people whom I trust. A forged layout can keep a survey busy for minutes.

### The record, the report and the marks
A file or folder is *unmeasured* if it has a pin or is skipped. A skipped one counts as 0 bytes.

- The top folder is recorded besides the 10,000. So are each unmeasured thing and the folders above it, however small, with the sizes that were seen.
- Of things with the same size and depth, the record takes those that come first by name, comparing paths a name at a time from the top.
- The hundredth that a line needs is of all the changes but `unseen`, ignoring signs. A folder's change may pass up in turn. It stops at an unmeasured folder, whose line is `unseen`, or at the top. A line of 0 bytes is left out, apart from `total`.
- In a folder that's unmeasured in either survey, only recorded things that are still seen are compared. Whatever else came or went there is on its `unseen` line.
- If the earlier map recorded an unfinished save of MAP that's still there, its line is `unseen`, like MAP's. The legend has no `Left out` line for either. A map that's counted for the first time is `new`.
- An unmeasured thing that was made or deleted between two surveys is `unseen`, and not `new` or `gone`. A new or gone folder with an unmeasured thing inside it still gets one line.
- A moved thing is gone and new. So is a file that a folder replaced, or the reverse. If the new thing is no larger than something that the record left out, it counts in its folder's change.
- Hard-linked data counts under the name that each map gives it, so if it goes to another name, one has a loss and the other a gain. Both are `unseen` if that's because a recorded name went out of sight, or because a name came into sight and the recorded one is still there.
- Those `unseen` bytes have a line of their own, beside any for a real change at that path. Among themselves, the small ones pass up to their folders by the rule of a hundredth.
- If the record doesn't show that a file was linked, its size stands for it: when it goes out of sight, a hard link of just that size that has gained its data is taken for it, if that has a name that the survey didn't see.
- Lines of equal bytes are in the byte order of their paths, as printed.
- If the report can't be printed, MAP has still been saved.
- A line is marked on its rectangle, or else on the nearest that holds its path. That's the tile of small items for something merged, if a badge fits there. What's gone is marked on its folder.
- A rectangle has one mark for its growth and one for its loss, so they never cancel out. A badge that doesn't fit on its rectangle goes as near as it can, and is left out if pins fill the page.
- With `--changes`, MAP keeps its marks for as long as its record stays the same. Another map's marks aren't copied, and a survey without `--changes` has none.
