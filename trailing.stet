// Keeps a header and several differently aligned, growable arrays in one block.

pub module

import ./shapes

pub type Item = shapes.Item
pub type Shape = shapes.Shape
pub type TooLarge = shapes.TooLarge

// The size of the largest record, in bytes.
pub const max_size = shapes.max_size
