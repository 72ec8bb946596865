# Notes

## Rules that must always hold
They hold at any vertical exaggeration, k.

1. All three planes pass through the crosshair. Every sample lies in its pane's true plane, and the pixels under a guide line sample the other pane's plane.
2. The three planes stay perpendicular, however long people go on tilting them.
3. A slice that's untilted or has snapped is exactly square to the grid, and one step in it moves exactly one cell, whatever shape the cells have.
4. Each step of paging moves the plane by exactly one step, unless that would take it out of the volume. Several steps at once end where as many single steps do, apart from rounding.
5. At any slant, paging from end to end cuts through the inside of every cell, and so do the layers of a thick enough slice.
6. Tilting the guide lines in a pane never moves that pane's own picture.
7. A slow tilt drag of many small moves ends where one large move does, apart from rounding, unless it ends on the crosshair.
8. The crosshair never leaves the volume, and in every volume that's accepted, `move_to(position())` keeps the selected cell.
9. Exaggeration changes only how things are drawn. Setting it never moves the crosshair, turns a plane, or alters a step or a thickness, and setting it straight back gives the old pictures, apart from rounding.
10. A label never names a direction that its edge leads away from.
11. No input causes a panic. Bad input is refused, and changes nothing.

## Other rules that a user would notice

### The crosshair
- It starts at the center of the middle cell. Drags move it smoothly, and don't snap it to a cell's center.
- Dragged out of the volume, it goes to the point of that pane's slice that's nearest on screen.
- Moving it never pans a pane, so it can go out of sight. Tilting and untilting keep it at the same point in every pane.
- It keeps a millionth of a cell away from cell faces, so that an untilted plane always shows the selected cell's layer. A slanted step that lands on a face is off by that much, and the next step makes it up.
- Where rounding is coarser than that millionth, `position()` and the `world` lattices keep further away, by 2e-15 of the origin's largest coordinate or of the crosshair's distance from the origin, whichever is more. A square slice's `world` lattice goes by the distance of that slice's last cell instead.

### Paging
- Each pane saves its own fractions of a wheel notch.
- A slanted plane that only touches the volume, or misses it by up to two millionths of a cell, is still in it. The crosshair then stops at its millionth from the sides, unless that would cut the step short by over a thousandth, in which case the step isn't taken.

### Zooming
- Each pane has its own zoom, from about one cell across to four times the stretched volume's diagonal. A pane that's past that, because k was lowered, can zoom in but no further out.
- In a pane whose width and height differ, the shape of the picture at its last fit decides whether those limits are measured across its width, its height or something between.
- A notch zooms by 20%, and a dragged pixel by 1%. Resizing a pane scales its picture.

### Drags
- There's one drag at a time. A new press replaces it, and only its own button's release ends it. Setting k ends it even if k is what it already was.
- Thickness handles are 20% of the pane's shorter side from the crosshair, and tilt handles 40%. A face's distance from its line is measured square to that line on screen.
- Where targets overlap, the crosshair wins, then the nearest handle, then the nearest line.
- Slices start with no thickness, and thicken equally on both sides, up to twice the volume's true diagonal. A face that's dragged to within 2 pixels of its line makes the slice thin again.

### Tilt drags
- A tilt drag pauses while the pointer is on the crosshair, so nothing snaps or leaves a snap there, and a slow drag that ends on the crosshair stays where it paused.
- One that comes back to the point where it was pressed leaves the planes exactly as they were, unless its line snaps there, or a call has turned them or moved the crosshair on screen in the meantime.
- For snapping, an axis of the grid that's under 1e-12 radians out of a pane's plane counts as in it.
- A move or a release at the point where the pointer already is doesn't count as a move, so it neither snaps nor leaves a snap. A release anywhere else does.
- `tilt` during a snapped drag turns the planes from where they're shown, and the pointer's next move adds the true angle that the snap held back. `untilt` forgets that angle.

### Labels
- A label names each world direction that has a share of at least sin 22.5°, like an eight-point compass. In a stretched pane, a move goes a name's way only if that's by at least 1e-12 of the pixel size for each pixel.

### Volumes and limits
- Squaring up a volume's axes keeps the first as it is, and the second in the plane of those two.
- To stay within an F64's range and precision, spacings are from 1e-30 to 1e30, no side of a volume is over 1e9 times its finest spacing, pane sizes and pointer positions are at most 1e9 pixels, and a pane stops panning 1e20 finest spacings from the volume.
