# Notes

## Open questions
- The spec doesn't say whether a walk crosses into other mounted file systems. Here it doesn't unless asked to, since a map of `/` would otherwise take in /proc and every network share.
- The spec says that a region is redrawn *only* when its shapes are too thin, and not that it always is. Here a sliver stays if curing it would move much more of the map than one label is worth.

## Rules that always hold
1. No rectangle covers its sibling or sticks out of its folder.
2. The numbers add up: a folder's total is its own bytes plus its rectangles', and a rectangle's area is its share of the bytes.
3. Data with several hard links is drawn once.
4. If nothing on my disk changed, I get exactly the same picture.
5. Things keep their neighbors, unless a shape there has become too thin to label.
6. A folder that couldn't be read is marked, and no size is made up for it.
7. The program changes no file but the map, and never replaces a file that isn't a map.
