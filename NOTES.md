# Notes

## Open questions about the spec
- **What is "untilted" in a volume that's turned in the world?** Here it means square to the volume's own grid, since only then can a step be one cell. Each pane takes the grid axis that's nearest to its world axis.
- **May a volume's axes be skewed?** Here they may not, since three perpendicular planes couldn't all follow such a grid. A mirrored volume is fine.

## Rules that must always hold
1. All three planes pass through the crosshair.
2. The three planes stay perpendicular, however long people go on tilting them.
3. In an untilted view, one step moves exactly one cell, whatever shape the cells have.
4. Tilting the guide lines in a pane never moves that pane's own picture.
5. The crosshair never leaves the volume.
6. Bad input is refused, and changes nothing.
