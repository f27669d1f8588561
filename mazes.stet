// Carves mazes through any set of adjoining cells.

pub module

import ./core/fixed
import ./core/layout
import ./core/shapes
import ./core/styles

pub type Cell = layout.Cell
pub type Pair = layout.Pair
pub type Layout = layout.Layout
pub type LayoutError = layout.LayoutError
pub type Grid = shapes.Grid
pub type Circle = shapes.Circle
pub type Style = styles.Style
pub type Fixed = fixed.Fixed
pub type Refusal = fixed.Refusal
pub type CutOff = fixed.CutOff
