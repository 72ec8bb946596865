# Notes

## Rules that must always hold
They hold at any vertical exaggeration, k.

1. All three planes pass through the crosshair.
2. The three planes stay perpendicular, however long people go on tilting them.
3. In an untilted view, one step moves exactly one cell, whatever shape the cells have.
4. Tilting the guide lines in a pane never moves that pane's own picture.
5. The crosshair never leaves the volume.
6. Bad input is refused, and changes nothing.
7. No input causes a panic.
8. Each step of paging moves the plane by exactly one step, unless that would take it out of the volume. Several steps at once end where as many single steps do, apart from rounding.
9. In every volume that's accepted, `move_to(position())` keeps the selected cell.
10. Exaggeration changes only how things are drawn. Setting it never moves the crosshair, turns a plane, or alters a step or a thickness, and setting it straight back gives the old pictures, apart from rounding.
11. Every sample lies in its pane's true plane, and the pixels under a guide line sample the other pane's plane.
12. A slice that has snapped square is exactly square, and one step in it moves exactly one cell.
13. A slow tilt drag of many small moves ends where one large move does, apart from rounding, unless it ends on the crosshair.
14. While the snap angle has always been 0, every answer is what it would be if there were no snapping.
15. At any slant, paging from end to end cuts through the inside of every cell, and so do the layers of a thick enough slice.
16. A label never names a direction that its edge leads away from.

## Other rules that a user would notice
- The crosshair starts at the center of the middle cell. Drags move it smoothly, and don't snap it to a cell's center.
- The crosshair keeps a millionth of a cell away from cell faces, so that an untilted plane always shows the selected cell's layer. A slanted step that lands on a face is off by that much, and the next step makes it up. Where rounding is coarser than that, `position()` and the `world` lattices keep further away, by 2e-15 of the origin's largest coordinate or of the crosshair's distance from the origin, whichever is more. A square slice's `world` lattice goes by the distance of that slice's last cell instead.
- Dragged out of the volume, the crosshair goes to the point of that pane's slice that's nearest on screen.
- For paging, a slanted plane that only touches the volume, or misses it by up to two millionths of a cell, is still in it. The crosshair then stops at its millionth from the sides, unless that would cut the step short by over a thousandth, in which case the step isn't taken.
- Saved fractions of a wheel notch belong to one pane, and are forgotten when the wheel turns back.
- Moving the crosshair never pans a pane, so it can go out of sight. Tilting, untilting and setting k keep it at the same point in every pane.
- Each pane has its own zoom, from about one cell across to four times the stretched volume's diagonal. A pane that's past that, because k was lowered, can zoom in but no further out. A notch zooms by 20%, and a dragged pixel by 1%. Resizing a pane scales its picture.
- In a pane that isn't square, the shape of the picture at its last fit decides whether those limits are measured across its width, its height or something between. Setting k doesn't fit a pane.
- Setting k ends any drag, even if k is what it already was. A k that's refused doesn't.
- Thickness handles are 20% of the pane's shorter side from the crosshair, and tilt handles 40%. Those, the pointer's reach and a face's distance from its line are measured on screen, the last square to the line. Where targets overlap, the crosshair wins, then the nearest handle, then the nearest line.
- In a tilt drag, the line whose handle was grabbed turns on screen as far as the pointer does, unless it snaps, and the other keeps the planes perpendicular in the world. The drag pauses while the pointer is on the crosshair, so nothing snaps or leaves a snap there, and a slow drag that ends on the crosshair stays where it paused.
- A tilt drag that comes back to the point where it was pressed leaves the planes exactly as they were, unless its line snaps there, or a call has turned them or moved the crosshair on screen in the meantime.
- Only the grabbed line snaps, and only to an axis of the grid that lies in the plane of the pane where it's dragged, since that plane can't move. An axis that's under 1e-12 radians out of that plane counts as in it. So a pane that's slanted to all three axes has nowhere to snap.
- A move or a release at the point where the pointer already is doesn't count as a move, so it neither snaps nor leaves a snap. A release anywhere else does.
- `tilt` during a snapped drag turns the planes from where they're shown, and the pointer's next move adds the true angle that the snap held back. `untilt` forgets that angle.
- Slices start with no thickness, and thicken equally on both sides, up to twice the volume's true diagonal. A face that's dragged to within 2 pixels of its line makes the slice thin again.
- There's one drag at a time. A new press replaces it, and only its own button's release ends it.
- A label names each world direction that has a share of at least sin 22.5°, like an eight-point compass. In a stretched pane, a move goes a name's way only if that's by at least 1e-12 of the pixel size for each pixel.
- Squaring up a volume's axes keeps the first as it is, and the second in the plane of those two.
- To stay within an F64's range and precision, spacings are from 1e-30 to 1e30, no side of a volume is over 1e9 times its finest spacing, pane sizes and pointer positions are at most 1e9 pixels, and a pane stops panning 1e20 finest spacings from the volume.
