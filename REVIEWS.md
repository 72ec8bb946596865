# Reviews

## 2027-01-09, at e97ba21
I drove the package from a caller that isn't committed. About 24,000 random sessions of 25 actions were compared with a separate model of paging, drags, snapping, thickness, guides, fitting and zooming. They used turned, mirrored, uneven and one-cell volumes, at k from 1 to 1,000. The only disagreements were a few drags in slices that graze a side by about a millionth of a cell. I also ran README.md's examples and the demo, and tried NaN, infinite and huge numbers, a drag that comes back to where it began, and which cells the slices really sample. Nothing panicked.

Below, "the cube" is a new viewer of 100 × 100 × 100 cells of spacing 1, in panes of 400 × 400. "The reservoir" is 200 × 150 × 40 cells of 50 × 50 × 1, in panes of 800 × 400.

### Bugs
**1. At 45°, paging skips every other sheet of cells, and a thick slice leaves them out too.**
- Input: in the cube, call `tilt(:top, 45°)` and `fit(:front)`. Page the front pane by -1000, and then forward a step at a time to the far end. At each step, look up `volume.cell_at(plane.cells.at(column, row))` for every pixel. Or else don't page, but call `thicken(:front, 1000.0)` and look up every layer of every pixel.
- Right answer: every sheet of cells shows up. README.md says "the plane skips no layer of cells, however uneven they are", and a slice that's thicker than the whole volume has every cell in it.
- What it did: either way, only 5,000 of the 10,000 cells [i, j, 50] are ever sampled. None with i + j = 101 is, though they're the next sheet parallel to the plane. So a crack that's one cell thick, in a slice that was turned to follow it, is never seen, and nothing warns of that.
- It's the same at -45°, and after dragging the tilt handle from (160, 0) to (100, 100) from the crosshair. At 44°, 902 of the cells are missed, and at 40°, 542. At 0°, 10° and 30°, none is.
- The step is the length that README.md defines, and the paging ticket said "A step keeps its length". So the owner may need to say which of the two promises gives way.

**2. At a large exaggeration, a tilt handle that's dragged away and exactly back can jam a guide line and stop a snap.**
- Input: in the reservoir, set k to 100 and leave the snap angle at 0. In the front pane, with points from its corner, press at (402, 40), move to (442, 200), move back to (402, 40) and release. Drag the crosshair from (402, 200) to (-100, 200), so that it stops at the left side. Then drag the top slice's line from (300, 200) to (300, 160).
- Right answer: the crosshair's z goes from 20 to 25, as it does without the first drag. README.md says that "a plane which was tilted and tilted back pages and slides like an untilted one".
- What it did: z stays at 20. The line can be dragged down but not up. The top pane's normal is (1.05e-12, 0, -1).
- Snapping fails too. After that first drag alone, set the snap angle to 2°. In the top pane, drag the handle that's 160 pixels above the crosshair 3 pixels right. It should snap, as it does without the first drag, but the side pane's normal is left at (-0.99982, 0.01875, 0).
- Of 117 such drags away and back, 7 left a lean of over 1e-12 at k = 100, 83 at k = 250 and 112 at k = 1,000. `untilt` cures it.

### For the owner to decide
These follow the notes, but could hurt a user.
- **Three small tilts can leave no way to snap back.** In the cube, tilt the top, front and side panes by 1° each, and set the snap angle to 2°. Every line looks nearly square, but none of the six snaps, since each pane is now slanted to all three axes.
- **A slow tilt drag that ends on the crosshair doesn't end where one large move does,** though rule 13 in NOTES.md has no exception. In the cube's top pane, drag from (160, 0) to (0, 7), measured from the crosshair. One move turns nothing, and 160 small moves along the same straight line turn the planes by 53.6°.
- **A thick slice's layers aren't limited to the volume.** In the reservoir's front pane at k = 1, drag the top slice's thickness handle 150 pixels down. `side_layers` is 1,875, so README.md has the caller sample 3,751 layers, of which 40 are in the volume. That took over 10 seconds for one picture.

## 2027-01-09, at 92a23cc
The code is the same as in the review above, so its two bugs stand. I looked where it didn't, again from a caller that isn't committed, and "the cube" and "the reservoir" are as they are there. These found nothing, and nothing panicked:
- **Old answers.** 2,000 random sessions of 40 actions gave exactly the same answers as the code from before snapping (5ec2af0). With k left at 1, another 2,000 matched the code from before exaggeration (2ca4e48).
- **Calls in the middle of a drag.** In 6,000 primary drags, I paged, zoomed, panned, resized, selected, thickened or tilted before each move. No move changed a plane or a thickness that its drag should leave alone.
- **Known answers.** In about 5,600 accepted volumes with rounded axes, a corner cell was always found where its description puts it. No picture was mirrored in 5,000 turned or mirrored volumes. About 1,200 clicks selected the cell that was drawn under them, where that pixel wasn't on a face.
- **Long drags.** A tilt handle that wandered for 2,000 moves and came back left a lean of under 2e-13, at k = 1, 10 and 30.

I also tried pixels that tie between two cells, labels in stretched panes, and rounded right angles, which gave what follows.

### Bugs
**1. Where pixels fall on cells' faces, moving the crosshair within a pane's plane makes its picture flicker.** It's a small bug, but takes only an ordinary scan in a pane of half its size.
- Input: make a new viewer of 512 × 512 × 512 cells of spacing 0.3, in panes of 256 × 256. Look up `volume.cell_at(plane.cells.at(column, row))` for every pixel of the top pane, as README.md does. Send `:wheel(1.0)` to the side pane, and look them up again.
- Right answer: the same cells, since the top plane hasn't moved. README.md says that in paging "no pane pans or zooms", and NOTES.md that "Moving the crosshair never pans a pane".
- What it did: 32,768 of the 65,536 pixels show another cell. The whole left half of the picture shifts by one cell, so column 50 of row 128 goes from [101, 255, 256] to [100, 255, 256]. The samples move by only 3e-14 of a cell, but that takes them across a face.
- The picture changes on 62 of the first 100 notches. So a crack that's one cell thick, at i = 101, is drawn at the start, gone after 1 notch, back after 3 and gone after 5.
- It happened at 8 of the 14 spacings that I tried from 0.1 to 1.2. At 0.7 the wheel doesn't do it, but dragging the crosshair right from (128, 128) does, on 15 of 100 moves of a pixel. The cube does it to a few columns in panes of 250 × 250, at the 19th notch.
- A click on the center of such a pixel can also select the cell next to the one that's drawn there, as 5 of 30 did.

### For the owner to decide
- **In a stretched pane, an edge's label can name the opposite direction.** In the reservoir at k = 100, tilt the top pane by -30°, the front by 10° and the side by 45°. The front pane's bottom edge is labeled "SED", but 20 pixels below the crosshair is 13 m south, 12 m *west* and 2.5 m down. That happened to some label in about a tenth of the views that I made with three tilts of 10° to 60°, and in none with two. The ticket said "Edge labels don't depend on k", but README.md calls labels "true to the world".
- **After a right angle that's slightly off, the last step of paging can throw the crosshair across the volume.** In the cube, call `tilt(:top, 1.5707963705062866)`, which is 90° in an F32. In the top pane, drag the crosshair from (202, 198) to (-100, 198). Page the front pane by 99, which selects [99, 50, 50]. One more step stays in that layer and selects [99, 4, 50], so the side pane jumps by 46 cells. With an F64's 90°, that step does nothing. It follows the notes' rule for a slanted plane that only touches the volume.
- **In a much turned volume, a pane may not start along its nearest axis,** though README.md says that each does. Two panes can have the same nearest axis, and nothing says which gives way. With axes (-8, 12, -9), (-12, 1, 12) and (9, 12, 8), the top pane looks along the first, which is 58° from z, and not the second, at 45°. So that's also the axis that `exaggerate` stretches. The top pane gave way in 5% of the volumes that I turned at random.
