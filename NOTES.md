# Notes

## Open questions
- A survey of 20,000 levels takes 7 s, nearly all of it in the checks that keep the program to reading FOLDER and changing MAP. With `may read anything` and `may edit anything` in package.stet it takes 0.1 s, and grows in step with the depth. Neither line helps alone. The checks are kept, since they guard rule 7. Would you rather have the speed?

## Rules that always hold
1. No rectangle covers its sibling or sticks out of its folder.
2. The numbers add up: a folder's total is its own bytes plus its rectangles', and a rectangle's area is its share of the bytes.
3. Data with several hard links is drawn once, and returns to its name when that name was only out of sight, unless a limit in README.md was passed.
4. If nothing on my disk changed, the same command gives exactly the same file, however much is hidden, marks included.
5. Things in a folder stay on the same sides of each other, unless a shape there has become too thin to label. Something new may come between them.
6. A folder that couldn't be read is marked, unless it's skipped, and no size is made up for it.
7. The program changes no file but the map, and never replaces a file that isn't a map.
8. A thing that was only out of sight comes back on the same sides of its siblings, unless that part of its folder was redrawn for a thin shape, or the limit was passed.
9. What's remembered never takes area or changes a byte count.
10. No history leads to a map that the program then refuses.
11. A report's lines add up exactly to its total, which is this map's total less the earlier one's.
12. A report invents nothing: an unchanged disk, surveyed with the same options, gives only a total of 0. What couldn't be seen or was skipped is never called new or gone, and nothing that was only left out is called gone.
13. Marks of changes take no area, move nothing and cover no pin.
14. A skipped folder is never opened, and what's skipped adds nothing to any total.
15. The order of the `--skip` options makes no difference to the map.
16. If `--skip` is never used, it changes no picture and no report.
17. A damaged map never makes a report invent a change, unless an earlier build wrote it.
18. Making or removing a file in a folder during a survey never costs the things beside it, at any depth.

## Other rules
- Space used means allocated blocks, as for `du`, so a sparse file is small. Blocks shared by reflinks or snapshots count for each file.
- Symbolic links in the tree count as themselves and aren't followed. FOLDER and MAP may be links.
- A survey isn't a snapshot. A file that's moved during one may be counted twice or missed.
- A folder that's over 64 levels down is marked as busy if it's moved or removed while the walk is below it, and the rest of it can't be reached.
- Other mounts are marked, and not entered by default. Only folders are checked for this, so a file that's mounted by itself is counted.
- A folder that's bind-mounted in two places is drawn at the first. If the earlier map recorded it at the second, its line there is `unseen`.
- Hard-linked data that has no remembered name in sight goes to the name that's nearest to something that the previous map drew, so a new link doesn't usually move it. On a first map that's the shallowest name. Ties go by the order of names.
- If the name that stands in for another goes out of sight too, the data goes to whichever of those in sight had it first. A name is forgotten once it's seen to be gone, or to have no hard-linked data. What's remembered is the path, so a file that's put there meanwhile inherits it.
- Over 31 levels down, a name is taken to be out of sight, and not gone, while anything in the same folder at level 31 is marked or skipped.
- The map is 1440 by 810 pixels. An item under 2,400 square pixels is merged, but one that has a rectangle keeps it down to 1,200. "N small items" counts files and folders at every depth.
- A folder of nothing but small items is one rectangle, and so is a folder 64 levels down.
- A shape is too thin to label when it's under 14 pixels across. One under 1,000 square pixels needs no label, and causes no redraw. Labels may be turned.
- A redraw may rearrange any part of the folder that has the thin shape, and not only that shape's neighbors.
- A sliver may stay if curing it would move much of the map.
- A file or folder that has had a rectangle is *hidden* while it has none, but isn't known to be gone. It may be merged or skipped, or be inside something that's merged, skipped, drawn whole, unreadable, or another file system that wasn't entered.
- A hidden thing's place is remembered through any number of surveys. It comes back on the same sides of its siblings, hidden or not, as when they were last drawn together, and a folder comes back with its inner layout at every depth.
- What was hidden in a part of a folder that's redrawn, meanwhile or on the return, may come back elsewhere. It stays near a former neighbor if it can.
- A hidden thing has no label and causes no redraw, and it needs 2,400 square pixels to come back.
- A thing is gone when the nearest folder above it was read in full and has no such name. It's then forgotten with all below it, and is placed as new if the name returns. Nothing that's missing from a marked or skipped folder counts as gone.
- Past the limit of 1,000 hidden things, those that have been hidden longest are forgotten first. Of those that were hidden by one survey, the deepest go first.
- `--fresh` forgets all that's hidden and the names of hard-linked data, and `--previous` takes what the other map remembers.
- An unreadable folder's own blocks count, since they can be seen from outside it. A folder with an entry that can't be examined is marked too.
- Unreadable folders that merge into one tile share a pin, and so do those in a folder that has no room for another. The key names eight for each pin, and the pin's tooltip names all.
- If FOLDER itself can't be opened, the run fails and the old map stays.
- MAP and unfinished saves of it aren't counted, even if they're inside FOLDER. Other maps are, and so are other hard links to MAP, which keep the old picture.
- If saving MAP enlarges a folder in the tree, the tree has changed.
- MAP has to be a map, an empty file or missing.
- A map with a damaged layout is refused, unless `--fresh` or `--previous` is given. A map of another folder is followed as far as the names match.
- A map's layout and its record each have a checksum, against accidents. Maps from earlier builds have none, but are followed and compared with. Those builds refuse today's maps.
- Maps are taken to come from people whom I trust. A forged layout can keep a survey busy for minutes.

### Skipping
- Doubled slashes and names that are just `.` make no difference anywhere in a PATH.
- The key's `Left out` lines come after the pins and before the changes, in the byte order of their paths without the last slash.
- A PATH that isn't found is named once, in its plain form, in the same order. Nothing was skipped there, so a PATH inside it is named too.
- A PATH inside a folder that couldn't be listed, or wasn't entered, isn't found. One that its folder lists is found, even if it can't be examined.
- MAP is never found, since it isn't counted anyway, and a first survey has to match the next.
- MAP may be in a skipped folder. Saving it uses that folder, but the walk doesn't.
- Skipping goes by path. A skipped folder that's also bind-mounted elsewhere in the tree is drawn there.
- In the record and the report, a skipped file or folder counts as a marked one of 0 bytes. So if both surveys skip it, it has no line, and if only one does, its line is `unseen`.

### The record, the report and the marks
- The top folder is recorded besides the 10,000. So are each marked folder and the folders above it, however small, with the sizes that were seen.
- Of things with the same size and depth, the record takes those that come first by name, comparing paths a name at a time from the top.
- Add up all the changes but `unseen`, ignoring signs. One under a hundredth of that gets no line and is added to its folder's change, which may pass up in turn. It stops at a marked folder, whose line is `unseen`, or at the top. A line of 0 bytes is left out, apart from `total`.
- In a folder that's marked in either survey, only recorded things that are still seen are compared. Whatever else came or went there is on its `unseen` line.
- If the earlier map recorded MAP, or an unfinished save of it that's still there, its line is `unseen`. The key has no `Left out` line for it. A map that's counted for the first time is `new`.
- A marked folder that was made or deleted between two surveys is `unseen`, and not `new` or `gone`. A new or gone folder with a marked one inside it still gets one line.
- A thing that was too small to be recorded, and is now unreadable or skipped, has no `unseen` line. Its loss counts in the change of the folder above.
- A moved thing is gone and new. So is a file that a folder replaced, or the reverse. If the new thing is no larger than something that the record left out, it counts in its folder's change.
- Hard-linked data counts under the name that each map gives it, so if it goes to another name, one has a loss and the other a gain. Both are `unseen` if that's because a recorded name went out of sight, or because a name came into sight and the recorded one is still there.
- Those `unseen` bytes have a line of their own, beside any for a real change at that path. Among themselves, the small ones pass up to their folders by the rule of a hundredth.
- If the record doesn't show that a file was linked, its size stands for it: when it goes out of sight, a hard link of just that size that has gained its data is taken for it, if that has a name that the survey didn't see.
- Lines of equal bytes are in the byte order of their paths, as printed.
- A line is marked on its rectangle, or else on the nearest that holds its path. That's the tile of small items for something merged, if a badge fits there. What's gone is marked on its folder.
- A rectangle has one mark for its growth and one for its loss, so they never cancel out. A badge that doesn't fit on its rectangle goes as near as it can, and is left out if pins fill the page.
- With `--changes`, MAP keeps its marks for as long as its record stays the same. Another map's marks aren't copied, and a survey without `--changes` has none.
- A `--previous` map that's missing is a failure, even with `--changes`.
- A map with a damaged record is refused with `--changes`, and followed without it.
- If the report can't be printed, the run fails, though MAP has been saved.
