# diskmap

diskmap shows what's using the space in a folder on Linux. Each run is a *survey*: it walks the folder and saves a *map*, which is an SVG picture of nested rectangles whose areas are the disk space that things use. The map carries its own layout, so at the next survey things stay where you learned them, and a large download squeezes the picture without reshuffling it. A survey can also report what has grown since the last one.

## Try it
Build it from the top of this project, and put it on your PATH.

    stet build && cp tmp/main tmp/diskmap
    export PATH="$PWD/tmp:$PATH"

These commands make a small tree, map it, change it and ask what changed.

```sh
cd "$(mktemp -d)"
mkdir -p home/Downloads home/Photos
head -c 1M /dev/urandom > home/Downloads/old.zip
head -c 100K /dev/urandom > home/Photos/cat.jpg
head -c 400K /dev/urandom > home/Photos/dog.jpg
diskmap home map.svg

head -c 3M /dev/urandom > home/Downloads/film.mp4
rm home/Photos/dog.jpg
diskmap home map.svg --changes
```

The first survey writes map.svg and prints nothing. The second brings the map up to date, and prints this report.

```text
+3145728	+3.0 MiB	new	Downloads/film.mp4
-409600	-400.0 KiB	gone	Photos/dog.jpg
+2736128	+2.6 MiB	total	./
```

## Reading the map
Open map.svg in a browser, and point at a rectangle to see its path and exact size.

- A dark tab names a folder, and lies over the top of its contents.
- A gray tile holds a folder's small items, merged. To see into one, map that folder.
- A red *pin* stands for folders that couldn't be read, and a gray pin for other file systems. Pins take no area. The *legend* below the map lists them, and so does standard error.
- A size such as `12.0 GiB + ?` means that 12 GiB was seen, and something more couldn't be.
- After `--changes`, the map has *marks*. A solid outline and a dark ▲ badge mark growth, and a dashed outline and a white ▼ badge mark a loss. Point at a badge to see its lines of the report. The legend lists the ten largest. If you repeat the command and nothing has changed, the marks stay.

## The command
`diskmap FOLDER MAP` draws FOLDER in the file MAP. If MAP is already there, the survey *follows* it, which means that it keeps to that map's layout.

| Option | What it does |
|-|-|
| `--changes` | It also prints what grew and shrank since the map that's followed. |
| `--previous OTHER` | It follows the map OTHER and not MAP, and leaves OTHER as it is. |
| `--fresh` | It follows no map, and so forgets the earlier layout and all that was hidden. |
| `--skip PATH` | It leaves a file or folder out of this one survey. |
| `--no-record` | It leaves out the record of sizes that a later `--changes` would need. |
| `--cross-mounts` | It also enters other mounted file systems, which otherwise get a pin. |

The exit code is 0 if the map was written, even with unreadable folders in it. It's 1 on a failure, which includes a report that can't be printed, and 2 for a wrong command line.

**A map of another folder is followed, compared with and replaced, with no warning.** Its layout is kept as far as the names match, and a report calls the rest new or gone. So give each folder its own MAP.

## Reading a report
`--changes` compares the survey with the map that it follows, which is MAP or the one given by `--previous`. Once MAP is saved, it prints a report, from the greatest growth to the greatest loss. Each line has a change in bytes, the same change rounded, a word and a path, separated by tabs.

- `grew` and `shrank` mean that a recorded thing changed size. For a folder, the line has the change that no line inside it has.
- `gone` means that a recorded thing no longer exists. A folder gets one line for all that was in it.
- `new` means that a thing that wasn't recorded is now larger than all that were too small to record. The line has its whole size. **It may have been there before, and small.** Its old size then counts as a loss in its folder.
- `unseen` means that in either survey a folder couldn't be read or wasn't entered, or a file or folder was skipped. The line has whatever part of its difference couldn't be compared, so what both surveys skip has none. MAP is `unseen` too if the earlier map counted it, since a map never counts itself. So is hard-linked data that went to another name because its own was out of sight, or that came back.
- `total` is this map's total less the earlier one's. The other lines add up to it.

To make this possible, a map *records* the names and sizes of its 10,000 largest files and folders, drawn or not, and of whatever had a pin or was skipped. That adds a few hundred kilobytes.

**If something was too small to be among the 10,000, and is now unreadable or skipped, it has no `unseen` line,** since its earlier size is unknown. The bytes that went out of sight count as a loss in the folder above. In the same way, if hard-linked data that wasn't among them changes names, the folder of its other name is said to grow or shrink.

A change that's under a hundredth of all the changes gets no line, and is added to its folder's. If there's no earlier map, or it has no record, the map is written and standard error says that there's nothing to compare with. `--changes` can't be used with `--fresh` or `--no-record`.

## Leaving things out
`--skip PATH` leaves a file or folder out of this one survey, and may be given several times, in any order. A skipped folder is never opened, so you don't wait for it. What's skipped gets no rectangle and no pin, adds nothing to any total and causes no `+ ?`. The legend has a line for it, such as `Left out: Photos/`.

- PATH is counted from FOLDER and matched exactly, with no wildcards. Symbolic links in it aren't followed. A leading `./` and a trailing `/` make no difference. If it begins with a dash, write `--skip=-name`.
- A PATH that's repeated, or is inside another that's skipped, changes nothing. Any other that isn't found is named on standard error, and the map is still written.
- A PATH that's empty, is FOLDER itself, begins with `/` or has `..` as one of its names is a wrong command line.
- Skipping a file doesn't skip its other hard links, so its data still counts if it has another name in the tree. It comes back once it's no longer skipped.

## What a map remembers
A file or folder that loses its rectangle, but isn't known to be gone, is *hidden*. It may have been merged or skipped, or be in a folder that couldn't be read. The map remembers its place, so when you delete a huge download you get back the map that you had learned, apart from any regions that were redrawn to cure shapes too thin to label.

- A small hidden thing may stay merged, since it needs more room to come back than to stay.
- A map remembers at most 1,000 hidden things, and past that forgets those that have been hidden longest.
- To be sure of a picture that you've learned, keep a copy of its map. If the tree is as it was, following that copy by `--previous` brings the picture back exactly, even after a redraw. Give the same `--skip` and `--cross-mounts` options as before. The copy's marks aren't carried over.

Hard-linked data is drawn under one of its names, and the map remembers which. While that name is skipped or in a folder that has a pin, the data counts under another, and it goes back once the name is in sight again, however many surveys came between. There are two limits:

- A map remembers this for the 100,000 largest hard-linked files that it sees, which takes about 15 bytes each, and has room for as many again that are out of sight. The data of any others may stay where it went.
- If a file had only one name when it was last seen, or was last seen by a build from before this rule, its data is only sure to come back if the file had a rectangle, and is among the 1,000 hidden things.

**A map's file holds names that its picture doesn't show,** both of hidden things and in its record. Draw it with both `--fresh` and `--no-record` before you share it, if that matters. Either one alone leaves some in. The legend names what you skip. Even with both, the file has hashes of the paths of hard-linked files, against which someone could test a guess.

## Very deep trees
**A tree that's thousands of levels deep is slow, and twice the depth takes four times as long.** Stet checks each call against the files that this program may use, and that check takes longer the deeper the call is. These times are for folders that are each inside the last. With two files and another folder at each level, 20,000 levels take 18 s. To avoid the wait, `--skip` the branch.

| Levels | 1,000 | 5,000 | 10,000 | 20,000 | 40,000 |
|-|-|-|-|-|-|
| Time | 0.03 s | 0.5 s | 1.8 s | 7 s | 28 s |

## What's proved
A test only tries some inputs, but a proof covers them all. The proofs start at the list of what the walk found, and stop at the rectangles, pins and sizes that go into the SVG. They hold whatever the earlier map was, within these limits:

- The walk and the SVG's text are only tested. So is reading an earlier map back from its file, which every rule about two surveys relies on.
- Some rules assume that a hard-linked file keeps its size during the walk, and that no folder lists a name twice, an empty name or one with a slash.
- It isn't proved that a run finishes, or how soon.

**One map**
- No rectangle overlaps a sibling or leaves its folder.
- A folder's total is its own bytes plus those of the rectangles in it, and merging loses no byte.
- A rectangle's area is its share of its folder's bytes. Each dividing line may be off by a twentieth of a pixel.
- Hard-linked data counts once, under one of its names. Finding which names share data is only tested.
- Each folder that the walk notes as unreadable, or as another file system, is on exactly one pin. Every pin is on the page, and none covers another. That a pin is near its folder is only tested.
- A size ends in `+ ?` if an unreadable folder is in it. No other total counts as incomplete.

**From one survey to the next**
- If the walk finds just what it found last time, the same command gives the same map, byte for byte. With `--changes` the marks stay, and the report is just a total of 0. That the walk finds the same on an unchanged disk is only tested.
- Any two things in a folder, drawn or hidden, stay on the same sides of each other, unless the folder gets a sliver. A sliver is a shape of at least 1,000 square pixels that's under 14 pixels across, so no label fits.
- Every redraw leaves fewer shapes that the program counts as too thin. Where new things go, whether a sliver is redrawn and how much that moves, hidden things included, are only tested.
- Whatever was drawn or hidden keeps a place, unless it's found to be gone or 1,000 others are hidden. No more than 1,000 are ever hidden, and what's found to be gone has no place. Finding what's gone, and what's forgotten first, are only tested.
- What's hidden takes no area and changes no total.

**Reports**
- A report's total is this map's total less the one that the earlier map recorded, and its lines add up to that exactly. Which lines there are, and printing them, are only tested.
- The rectangles are the same with or without `--changes`, and no badge overlaps a pin. That outlines lie under the pins is only tested.

**Your files**
- Saving the map is the program's only change to any file, and what's saved is the map of what the walk found. That it's saved nowhere but MAP is checked at run time.
- MAP is checked just before it's replaced. That the check refuses a file that isn't a map is only tested.

## What's only tested
- The walk's totals match `du`'s. It finds hard links, even those made or removed as it goes, and it notes each unreadable folder with no size for its contents. Files that come and go cost nothing beside them, at any depth. A folder that it meets twice is listed once, which is tested on a simulated bind mount and not a real one.
- A skipped folder isn't opened, and the rest is surveyed and drawn as if what's skipped weren't there. Its place is remembered, the legend lists it, and the order of the options makes no difference.
- Hard-linked data comes back to its name, through histories of links, skips and unreadable folders, and both moves are `unseen`. slow/links.sh tries it at the limit.
- The SVG's text has the layout's rectangles and byte counts, every pin, the legend, and `+ ?` on the right totals. Its labels fit, and its layout reads back.
- After a long history, a map is still small, quick to redraw and accepted by the next survey. Maps from earlier builds are followed.
- The record has the largest things, with their sizes, and reads back. For a tree with no hard links, a report has the lines of a slow model of the rules, and its total matches `du`'s. What couldn't be seen, or was skipped, is never called new or gone, and MAP is never called gone.
- Each line but `unseen` and `total` has a mark on the right rectangle, with its tooltip, and the legend has the largest.
- A pin lies inside the folders around it, where they have room.
- Areas have one scale across the whole map, apart from rounding.
- The right earlier map is followed, and a kept one brings back its picture after a redraw. A map inside its own folder isn't counted, even when two surveys run at once.
- A map whose layout or record has been damaged by accident is refused, if the survey needs that part. Maps from earlier builds have no checksums, so damage to those isn't always noticed.
- The check on MAP refuses a file that isn't a map, and a crash or a failing disk leaves a whole map.

## Working on it
`stet prove --thorough` checks the proofs, and `stet test --thorough --scripts` runs the tests. NOTES.md has the rules that must always hold, and the finer ones that this page leaves out.

A survey goes through these modules in src/, starting from `update_map` in main.stet.

1. map_files.stet reads the earlier map, whose text is described in map_format.stet.
2. walks.stet lists the folder as the entries of survey.stet, and trees.stet works out how they nest.
3. maps.stet composes the new map. hard_links.stet chooses the name that linked data counts under, tiles.stet lays out the rectangles, and remembering.stet keeps the places of hidden things.
4. records.stet makes the record, and changes.stet the report. A map saves its record and its marks together, as a *ledger*.
5. drawing.stet draws the picture, with pins.stet, marks.stet and legend.stet.

The claims are at the top of each function and below each type. Start at `compose`, `unchanged_tree_gives_same_map` and `hidden_things_keep_their_places` in src/maps.stet, at `remember` in src/remembering.stet, and at `Tile` in src/tiles.stet. The lemmas behind them are in src/proofs/.

Each module's tests are beside it. Those in src/command/ run the whole command on a simulated machine, and the scripts in test/ run the built program on a real disk.
