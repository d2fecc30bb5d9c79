# diskmap

Draws a folder tree on Linux as nested rectangles, in an SVG file. Each rectangle's area is the disk space that it uses. The file carries its own layout, so at the next survey things stay where you learned them: a large download squeezes the picture and doesn't reshuffle it.

    stet build && cp tmp/main tmp/diskmap

    tmp/diskmap /usr /tmp/usr.svg                              # draw a map, or bring it up to date
    tmp/diskmap /usr /tmp/today.svg --previous /tmp/usr.svg    # follow another map, and keep it
    tmp/diskmap /usr /tmp/usr.svg --fresh                      # forget the earlier layout

Other mounted file systems are only entered with `--cross-mounts`. The exit code is 0 if the map was written, even with unreadable folders in it, 1 on a failure, and 2 for a wrong command line.

## Reading the map
Open it in a browser, and point at a rectangle for its path and exact size.

- A dark tab names a folder, and lies over the top of its contents.
- A gray tile holds a folder's small items, merged. To see into one, map that folder.
- A red pin marks folders that couldn't be read, and a gray pin other file systems. Pins take no area. A key below the map lists them, and so does standard error.
- `12.0 GiB + ?` means that 12 GiB was seen, and something more couldn't be.

## What's proved
For every tree and every earlier layout:

- In the layout, no rectangle overlaps a sibling or leaves its folder.
- There too, a folder's total is its own bytes plus those of the rectangles in it, and merging loses no byte.
- Of the names that the walk found for the same hard-linked data, one keeps its bytes and the others get none.
- The step that redraws leaves a region alone unless a shape in it is too thin to label, and every redraw leaves fewer such shapes. What counts as too thin is only tested.
- Saving the map is the program's only change to any file. That it goes to the MAP you named is enforced at run time.

## What's only tested
- An unchanged tree gives the same file, byte for byte.
- Growing, adding and removing items keeps the others on the same sides of each other.
- Each area is its share of the bytes, apart from rounding.
- The walk: its totals match `du`'s, it finds hard links, and each unreadable folder gets a marker and no size for its contents.
- The SVG's rectangles and byte counts keep the layout's rules, and its labels fit.
- A file that isn't a map is never replaced, and a crash or a failing disk leaves a whole map.
