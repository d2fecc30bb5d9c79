# Reviews

## 2027-01-08, at 92ad33f
Two bugs, both on rare input. `home` is the tree in TICKET.md's cases.

### Bugs
**1. A damaged record is often accepted, and the report then invents changes.**
- Input: run `diskmap home m.svg`. In m.svg, change the 162nd character after `<desc id="ledger">` from `w` to `g`, which is one bit. Leave the disk alone, and run `diskmap home m.svg --changes`.
- Right answer: exit code 1 and "has a record that's damaged". NOTES.md says "A map with a damaged record is refused with `--changes`", and rule 12 says that an unchanged disk gives only a total of 0.
- What it did: it exited with 0, gave no warning, replaced the map and printed this. There never was a `vm.imf`.

      +67108864	+64.0 MiB	new	vm.img
      -67108864	-64.0 MiB	gone	vm.imf
      0	0 B	total	./

- Of 571 one-character changes to another small map's record, 169 gave a false report, some with a false total. Of 1,395 to its layout, 224 were followed, though NOTES.md says that a damaged layout is refused too. None caused a panic.

**2. A very deep tree takes over a minute.**
- Input: 20,000 folders named `d`, each inside the last, as a runaway script might leave. In Python, repeat `os.mkdir('d'); os.chdir('d')`.
- Right answer: a map in a second or two. `du` takes 0.4 s on it, and the program takes 2 s on a shallow tree of 720,000 names.
- What it did: the total was right, but each survey took 64 to 74 s. 1,000 levels take 0.2 s, 5,000 take 4 s and 10,000 take 17 s. `perf` puts nearly all of the time in the runtime's `grants` functions and map lookups, so this may be one for the toolchain.

### For the owner to decide
README.md or NOTES.md allows each of these, but they could hurt a user.
- **Skipping a hard-linked file leaves nothing out, and moves it for good.** Link `vm.img` as `snap/mon/vm.img`, and survey. With `--skip vm.img --changes` the total is the same, and the report has `+67108864 grew snap/mon/vm.img`, though nothing grew. Without `--skip` again, the 64 MiB stays under `snap`, and `vm.img` doesn't come back. This is NOTES.md's second open question, and the ticket's user has a folder of snapshots. A folder that's unreadable for one survey loses its linked data in the same way.
- **`--changes` compares with a map of another folder, and doesn't warn.** After `diskmap home m.svg`, `diskmap home/Photos m.svg --changes` calls `vm.img`, `Downloads/` and `Photos/` gone. It also replaces the layout and the record of `home`.
- **One survey of an empty FOLDER forgets everything,** as would happen if its disk weren't mounted. The exit code is 0, and the next report calls everything new.
- **A report that can't be printed can't be had again.** With `--changes > /dev/full` the run fails, but MAP is saved, so a second try gives a total of 0. Only the marks on the map are left.
- **Past 10,000 things, a folder can be said to shrink when it didn't.** Beside 10,050 files of 16 KiB, skipping `Photos/note` of 12 KiB gives `-12288 shrank Photos/`. Growing it to 20 KiB gives that line too, with `+20480 new Photos/note`.
- **Skipping a private folder doesn't take its names out of MAP.** After an ordinary survey, `--skip Photos --no-record` leaves the names of its files in the layout. Adding `--fresh` removes them.

### Tried, with nothing wrong
- The ticket's eight cases, apart from comparing their pictures.
- About 3,000 random histories of 25 surveys, with hard links, moves, files that become folders, unreadable folders and skips. Each survey was checked against a separate model for its total, its pins and its `Left out` lines. No rectangles overlapped, every report added up, and nothing that existed was called gone. Repeating each with the skips reversed gave the same file.
- 42 odd names, as FOLDER, in MAP's name, in the tree and after `--skip`. They had invalid UTF-8, U+FFFF, control characters, 255 bytes and the map's own tags. Every map was well-formed XML.
- FOLDER and MAP through symbolic links, MAP inside FOLDER and hard-linked, a map cut short, 40 surveys at once, and closed or full output streams.
- /usr and a tree of 90,000 unreadable folders and 630,000 hard links, whose totals match `du`'s. Folders of 400 to 900 files that rotate, grow, or are hidden and come back never took over 1.5 s.

Not tried: real bind mounts, since this machine allows no new mounts, and looking at a picture, since it has no SVG renderer.
