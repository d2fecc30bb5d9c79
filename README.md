# diskmap

Draws a folder tree on Linux as nested rectangles, in an SVG file. Each rectangle's area is the disk space that it uses. The file carries its own layout, so at the next survey things stay where you learned them: a large download squeezes the picture and doesn't reshuffle it.

    stet build && cp tmp/main tmp/diskmap

    tmp/diskmap /usr /tmp/usr.svg                              # draw a map, or bring it up to date
    tmp/diskmap /usr /tmp/today.svg --previous /tmp/usr.svg    # follow another map, and keep it
    tmp/diskmap /usr /tmp/usr.svg --fresh                      # forget the earlier layout, and all that's hidden
    tmp/diskmap /usr /tmp/usr.svg --changes                    # also say what grew since the map that's followed
    tmp/diskmap /usr /tmp/usr.svg --skip share/doc --skip src  # leave these out, this time
    tmp/diskmap /usr /tmp/share.svg --fresh --no-record        # a map to share

Other mounted file systems are only entered with `--cross-mounts`. The exit code is 0 if the map was written, even with unreadable folders in it, 1 on a failure, which includes a report that can't be printed, and 2 for a wrong command line.

**A tree that's thousands of levels deep is slow, and twice the depth takes four times as long.** Stet checks each call against the files that this program may use, and that check takes longer the deeper the call is. These times are for folders that are each inside the last. With two files and another folder at each level, 20,000 levels take 18 s. To avoid the wait, `--skip` the branch.

| Levels | 1,000 | 5,000 | 10,000 | 20,000 | 40,000 |
|-|-|-|-|-|-|
| Time | 0.03 s | 0.5 s | 1.8 s | 7 s | 28 s |

## Leaving things out
`--skip PATH` leaves a file or folder out of this one survey, and may be given several times, in any order. A skipped folder is never opened, so you don't wait for it. What's skipped gets no rectangle and no pin, adds nothing to any total and causes no `+ ?`. The key has a line for it, such as `Left out: Photos/`.

- PATH is counted from FOLDER and matched exactly, with no wildcards. Symbolic links in it aren't followed. A leading `./` and a trailing `/` make no difference. If it begins with a dash, write `--skip=-name`.
- A PATH that's repeated, or is inside another that's skipped, changes nothing. Any other that isn't found is named on standard error, and the map is still written.
- A PATH that's empty, is FOLDER itself, begins with `/` or has `..` as one of its names is a wrong command line.
- Skipping a file doesn't skip its other hard links, so its data still counts if it has another name in the tree. It comes back once it's no longer skipped.

## What a map remembers
A file or folder that loses its rectangle, but isn't known to be gone, is *hidden*. It may have been merged or skipped, or be in a folder that couldn't be read. The map remembers its place, so when you delete a huge download you get back the map that you had learned, apart from any regions that were redrawn to cure thin shapes. A map remembers at most 1,000 hidden things, and past that forgets those that have been hidden longest.

Hard-linked data is drawn under one of its names, and the map remembers which. While that name is skipped or in a marked folder, the data counts under another, and it goes back once the name is in sight again, however many surveys came between. There are two limits:

- A map remembers this for the 100,000 largest hard-linked files that it sees, which takes about 15 bytes each, and has room for as many again that are out of sight. The data of any others may stay where it went.
- If a file had only one name when it was last seen, or was last seen by a build from before this rule, its data is only sure to come back if the file had a rectangle, and is among the 1,000 hidden things.

A map also records the names and sizes of its 10,000 largest files and folders, drawn or not, and what was marked or skipped. That adds a few hundred kilobytes. `--no-record` leaves it out.

**So a map's file holds names that its picture doesn't show.** Draw it with both `--fresh` and `--no-record` before you share it, if that matters. Either one alone leaves some in. The key names what you skip. Even with both, the file has hashes of the paths of hard-linked files, against which someone could test a guess.

## What grew
`--changes` compares the survey with the map that it follows, which is MAP or the one given by `--previous`. Once MAP is saved, it prints a report, from the greatest growth to the greatest loss. The fields are separated by tabs.

    +512000	+500.0 KiB	grew	Photos/a
    +208896	+204.0 KiB	new	Music/
    +4096	+4.0 KiB	grew	./
    -409600	-400.0 KiB	gone	Photos/d
    +315392	+308.0 KiB	total	./

- `grew`, `shrank`: a recorded thing changed size. For a folder, it's the change that no line inside it has.
- `gone`: a recorded thing no longer exists. A folder gets one line for all that was in it.
- `new`: a thing that wasn't recorded is now larger than all that were left out. The line has its whole size. **It may have been there before, and small.** Its old size then counts as a loss in its folder.
- `unseen`: a folder couldn't be read, or wasn't entered, or a file or folder was skipped, in either survey. The line has whatever part of its difference couldn't be compared, so what both surveys skip has none. MAP is `unseen` too if the earlier map counted it, since a map never counts itself. So is hard-linked data that went to another name because its own was out of sight, or that came back.
- `total`: this map's total less the earlier one's. The other lines add up to it.

**If something was too small to be among the 10,000, and is now unreadable or skipped, it has no `unseen` line,** since its earlier size is unknown. The bytes that went out of sight count as a loss in the folder above. In the same way, if hard-linked data that wasn't among them changes names, the folder of its other name is said to grow or shrink.

A change that's under a hundredth of all the changes gets no line, and is added to its folder's. If there's no earlier map, or it has no record, the map is written and standard error says that there's nothing to compare with. `--changes` can't be used with `--fresh` or `--no-record`.

## Reading the map
Open it in a browser, and point at a rectangle for its path and exact size.

- A dark tab names a folder, and lies over the top of its contents.
- A gray tile holds a folder's small items, merged. To see into one, map that folder.
- A red pin marks folders that couldn't be read, and a gray pin other file systems. Pins take no area. A key below the map lists them, and so does standard error.
- After `--changes`, a solid outline and a dark ▲ badge mark growth, and a dashed outline and a white ▼ badge mark a loss. Point at a badge for its lines. The key lists the ten largest. If you repeat the command and nothing has changed, the marks stay.
- `12.0 GiB + ?` means that 12 GiB was seen, and something more couldn't be.

## What's proved
The proofs start at the list of what the walk found, and stop at the rectangles, markers and sizes that go into the SVG. They hold whatever the earlier map was, within these limits:

- The walk and the SVG's text are only tested. So is reading an earlier map back from its file, which every rule about two surveys relies on.
- Some rules assume that a hard-linked file keeps its size during the walk, and that no folder lists a name twice, an empty name or one with a slash.
- It isn't proved that a run finishes, or how soon.

**One map**
- No rectangle overlaps a sibling or leaves its folder.
- A folder's total is its own bytes plus those of the rectangles in it, and merging loses no byte.
- A rectangle's area is its share of its folder's bytes. Each dividing line may be off by a twentieth of a pixel.
- Hard-linked data counts once, under one of its names. Finding which names share data is only tested.
- Each folder that the walk notes as unreadable, or as another file system, is on exactly one pin. Every pin is on the page, and none covers another. That a pin is near its folder is only tested.
- A size ends in `+ ?` if an unreadable folder is in it. No other total counts as incomplete.

**From one survey to the next**
- If the walk finds just what it found last time, the same command gives the same map, byte for byte. With `--changes` the marks stay, and the report is just a total of 0. That the walk finds the same on an unchanged disk is only tested.
- Any two things in a folder, drawn or hidden, stay on the same sides of each other, unless the folder gets a sliver. A sliver is a shape of at least 1,000 square pixels that's under 14 pixels across, so no label fits.
- Every redraw leaves fewer shapes that the program counts as too thin. Where new things go, whether a sliver is redrawn and how much that moves, hidden things included, are only tested.
- Whatever was drawn or hidden keeps a place, unless it's found to be gone or 1,000 others are hidden. No more than 1,000 are ever hidden, and what's found to be gone has no place. Finding what's gone, and what's forgotten first, are only tested.
- What's hidden takes no area and changes no total.

**Reports**
- A report's total is this map's total less the one that the earlier map recorded, and its lines add up to that exactly. Which lines there are, and printing them, are only tested.
- The rectangles are the same with or without `--changes`, and no badge overlaps a pin. That outlines lie under the pins is only tested.

**Your files**
- Saving the map is the program's only change to any file, and what's saved is the map of what the walk found. That it's saved nowhere but MAP is checked at run time.
- MAP is checked just before it's replaced. That the check refuses a file that isn't a map is only tested.

The claims are at the top of each function and below each type. Start at `compose`, `unchanged_tree_gives_same_map` and `hidden_things_keep_their_places` in src/map_files.stet, at `remember` in src/remembering.stet, and at `Tile` in src/tiles.stet. The lemmas behind them are in src/proofs/.

## What's only tested
- The walk: its totals match `du`'s, it finds hard links, even those made or removed as it goes, and it notes each unreadable folder with no size for its contents. Files that come and go cost nothing beside them, at any depth. A folder that it meets twice is listed once, which is tested on a simulated bind mount and not a real one.
- Skipping: a skipped folder isn't opened, the rest is surveyed and drawn as if what's skipped weren't there, its place is remembered, the key lists it, and the order of the options makes no difference.
- Hard-linked data comes back to its name, through histories of links, skips and unreadable folders, and both moves are `unseen`. slow/links.sh tries it at the limit.
- The SVG's text: it has the layout's rectangles and byte counts, every marker, the key, and `+ ?` on the right totals. Its labels fit, and its layout reads back.
- After a long history, a map is still small, quick to redraw and accepted by the next survey. Maps from earlier builds are followed.
- The record has the largest things, with their sizes, and reads back. For a tree with no hard links, a report has the lines of a slow model of the rules, and its total matches `du`'s. What couldn't be seen, or was skipped, is never called new or gone, and MAP is never called gone.
- Each line but `unseen` and `total` has a mark on the right rectangle, with its tooltip, and the key has the largest.
- A marker lies inside the folders around it, where they have room.
- Areas have one scale across the whole map, apart from rounding.
- The right earlier map is followed, and a map inside its own folder isn't counted, even when two surveys run at once.
- A map whose layout or record has been damaged by accident is refused, if the survey needs that part. Maps from earlier builds have no checksums, so damage to those isn't always noticed.
- The check on MAP refuses a file that isn't a map, and a crash or a failing disk leaves a whole map.
