// Keeps three cross-sections of a volume tied to one crosshair, while people page, pan, zoom and
// tilt them.

pub module

must only panic explicitly

import ./src/frame
import ./src/guides
import ./src/labels
import ./src/plane
import ./src/space
import ./src/viewer
import ./src/volume

pub type Vec2 = space.Vec2
pub type Vec3 = space.Vec3

pub type Cell = volume.Cell
pub type CellCount = volume.CellCount
pub type Spacing = volume.Spacing
pub type Volume = volume.Volume
pub type BadVolume = volume.BadVolume

pub type Viewer = viewer.Viewer
pub type BadInput = viewer.BadInput
pub type Event = viewer.Event
pub type Button = viewer.Button
pub type Pane = frame.Pane
pub type Plane = plane.Plane
pub type Lattice = plane.Lattice
pub type Guide = guides.Guide
pub type Segment = guides.Segment
pub type Action = guides.Action

pub type Labels = labels.Labels
pub type AxisNames = labels.AxisNames
pub const xyz: List<AxisNames> = labels.xyz
pub const compass: List<AxisNames> = labels.compass
