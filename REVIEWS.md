# Reviews

## 2027-01-08, at 92ad33f
Two bugs, both on rare input. `home` is the tree in TICKET.md's cases.

### Bugs
**1. A damaged record is often accepted, and the report then invents changes.**
- Input: run `diskmap home m.svg`. In m.svg, change the 162nd character after `<desc id="ledger">` from `w` to `g`, which is one bit. Leave the disk alone, and run `diskmap home m.svg --changes`.
- Right answer: exit code 1 and "has a record that's damaged". NOTES.md says "A map with a damaged record is refused with `--changes`", and rule 12 says that an unchanged disk gives only a total of 0.
- What it did: it exited with 0, gave no warning, replaced the map and printed this. There never was a `vm.imf`.

      +67108864	+64.0 MiB	new	vm.img
      -67108864	-64.0 MiB	gone	vm.imf
      0	0 B	total	./

- Of 571 one-character changes to another small map's record, 169 gave a false report, some with a false total. Of 1,395 to its layout, 224 were followed, though NOTES.md says that a damaged layout is refused too. None caused a panic.

**2. A very deep tree takes over a minute.**
- Input: 20,000 folders named `d`, each inside the last, as a runaway script might leave. In Python, repeat `os.mkdir('d'); os.chdir('d')`.
- Right answer: a map in a second or two. `du` takes 0.4 s on it, and the program takes 2 s on a shallow tree of 720,000 names.
- What it did: the total was right, but each survey took 64 to 74 s. 1,000 levels take 0.2 s, 5,000 take 4 s and 10,000 take 17 s. `perf` puts nearly all of the time in the runtime's `grants` functions and map lookups, so this may be one for the toolchain.

### For the owner to decide
README.md or NOTES.md allows each of these, but they could hurt a user.
- **Skipping a hard-linked file leaves nothing out, and moves it for good.** Link `vm.img` as `snap/mon/vm.img`, and survey. With `--skip vm.img --changes` the total is the same, and the report has `+67108864 grew snap/mon/vm.img`, though nothing grew. Without `--skip` again, the 64 MiB stays under `snap`, and `vm.img` doesn't come back. This is NOTES.md's second open question, and the ticket's user has a folder of snapshots. A folder that's unreadable for one survey loses its linked data in the same way.
- **`--changes` compares with a map of another folder, and doesn't warn.** After `diskmap home m.svg`, `diskmap home/Photos m.svg --changes` calls `vm.img`, `Downloads/` and `Photos/` gone. It also replaces the layout and the record of `home`.
- **One survey of an empty FOLDER forgets everything,** as would happen if its disk weren't mounted. The exit code is 0, and the next report calls everything new.
- **A report that can't be printed can't be had again.** With `--changes > /dev/full` the run fails, but MAP is saved, so a second try gives a total of 0. Only the marks on the map are left.
- **Past 10,000 things, a folder can be said to shrink when it didn't.** Beside 10,050 files of 16 KiB, skipping `Photos/note` of 12 KiB gives `-12288 shrank Photos/`. Growing it to 20 KiB gives that line too, with `+20480 new Photos/note`.
- **Skipping a private folder doesn't take its names out of MAP.** After an ordinary survey, `--skip Photos --no-record` leaves the names of its files in the layout. Adding `--fresh` removes them.

### Tried, with nothing wrong
- The ticket's eight cases, apart from comparing their pictures.
- About 3,000 random histories of 25 surveys, with hard links, moves, files that become folders, unreadable folders and skips. Each survey was checked against a separate model for its total, its pins and its `Left out` lines. No rectangles overlapped, every report added up, and nothing that existed was called gone. Repeating each with the skips reversed gave the same file.
- 42 odd names, as FOLDER, in MAP's name, in the tree and after `--skip`. They had invalid UTF-8, U+FFFF, control characters, 255 bytes and the map's own tags. Every map was well-formed XML.
- FOLDER and MAP through symbolic links, MAP inside FOLDER and hard-linked, a map cut short, 40 surveys at once, and closed or full output streams.
- /usr and a tree of 90,000 unreadable folders and 630,000 hard links, whose totals match `du`'s. Folders of 400 to 900 files that rotate, grow, or are hidden and come back never took over 1.5 s.

Not tried: real bind mounts, since this machine allows no new mounts, and looking at a picture, since it has no SVG renderer.

## 2027-01-09, at feff25d
The code is the same as at the review above, so its two bugs are still open. This one looked elsewhere: at the pictures, a tree that changes during the walk, failing system calls and earlier builds. It found two more bugs, both minor. `home` is the same tree.

### Bugs
**1. A report calls MAP gone, though it's still there.**
- Input: keep a daily map in the folder, and compare it with a weekly one.

      diskmap home home/today.svg
      diskmap home week.svg
      diskmap home home/today.svg --previous week.svg --changes

- Right answer: no `gone` line. README.md says that `gone` means "a recorded thing no longer exists", and rule 12 says that a report invents nothing. MAP isn't counted, but it was never deleted.
- What it did: it exited with 0 and printed this. The map has the same loss as a mark and in its key.

      -4096	-4.0 KiB	gone	today.svg
      -4096	-4.0 KiB	total	./

**2. A readable folder loses most of its contents if it's in use and has a branch 65 levels down.**
- Input: `top/p/z/big` is 16 MiB. `top/p/a` has 63 folders named `d`, each inside the last, with 3,000 empty files in the innermost. Survey `top` while `while :; do touch top/p/lock; rm top/p/lock; done` runs.
- Right answer: 17,108,992 bytes and no pin, as `du` gives at the same time. Everything is readable, and `z` never changed. NOTES.md only excuses files that are moved during a survey.
- What it did: in 20 runs of 20 it gave `p` a red pin, with "couldn't be read (it's busy)". `z` was missing, and the total was 327,680 bytes `+ ?`. With one `d` fewer, no run of 20 had a pin. One new file in `p` is enough, if it's made while the walk is at the bottom.
- If `p` is renamed at that moment instead, there's no pin or warning. The map still has `p`, but without `z`, and the report has `gone p/z/`.

### For the owner to decide
README.md or NOTES.md allows each of these, or says nothing of it.
- **A large download can rearrange the map for good.** I mapped a copy of a real tree of 555 MiB, added one file and surveyed, then deleted it and surveyed again. The table counts the rectangles, of 263, that ended up wholly off their first place. Regions that were redrawn while they were squeezed stay that way, and many come back as long strips. Those redraws are allowed, but this is the case that SPEC.md is about.

  | The download's size, in trees | 0.2 | 0.5 | 1 | 2 | 4 | 8 | 16 |
  |-|-|-|-|-|-|-|-|
  | In an empty folder at the top | 0 | 0 | 0 | 3 | 54 | 10 | 32 |
  | In one drawn folder, two levels down | 0 | 21 | 21 | 25 | 103 | 25 | 32 |
  | In another | 0 | 0 | 4 | 22 | 39 | 21 | 168 |

- **Skipping for "this one survey" changes the later maps too.** Give that tree a `vm.img` of half its size, and survey it three times, skipping `vm.img` only the second time. The disk is unchanged, but the third map has 264 rectangles where the first had 211, and 34 are wholly off their places.
- **A small thing that was hidden may not come back.** Beside 100 files of 1 MiB, shrink `x` from 250 KiB to 152 KiB, and it keeps its rectangle. After one `--skip x`, it stays merged. NOTES.md has this rule, but README.md's "you get back the map that you had learned" doesn't mention it.
- **A report can't tell apart names that aren't UTF-8.** With `café` and `cafè` in Latin-1, deleting one gives `gone caf�`, which fits both.
- **A right-to-left name splits the size that follows it.** A badge for an Arabic name is drawn as `1.0+`, the name, and then `MiB`.

### Tried, with nothing wrong
- Looking at pictures, by calling librsvg from Python: a real tree before, during and after a download, pins, badges, the key, and a page that's full of pins. The ticket's first case has the rectangles of the tree without `vm.img`.
- 7,980 surveys in random histories without `--skip`. Each map, report and warning was the same as that of be94430, the build before that option. Maps from a build for each of the three older saved layouts were followed, with the same rectangles.
- With `strace`: a skipped folder is never opened, and five kinds of error on the walk's calls gave a failure or `+ ?`, never a total that was short without warning. "No such file" counts as deleted, as it should.
- Pausing the walk to remove a folder, rename a shallow one, swap one for a symbolic link, turn a file into a folder, or put another file at MAP.
- MAP keeps its mode and owner. A read-only MAP, a pipe or a limit on file size fails and leaves the old file. Also dangling and looping links, paths with `/./` and `..`, few open files, and `--cross-mounts` on the kernel's own file systems, whose totals are 0.
- 749 histories of up to 480 files that are added, hidden, brought back and squeezed. The slowest survey took 1 s. One folder of 1,500,000 files takes 4 s and 260 MB.

Not tried: real bind mounts, a real browser, and Chinese or Japanese labels, since this machine has no font for them.
