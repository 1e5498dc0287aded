// Computes the outline swept by a convex pen tip that moves, turns and changes size.

pub module

import ./nib

pub type Point = nib.Point
pub type Pose = nib.Pose
pub type Nib = nib.Nib
pub type NibError = nib.NibError
