// Packs vehicles into a ferry's lanes, so that they fit, can leave at their ports and keep the ship
// balanced.

pub module

import ./sailing

pub type Name = sailing.Name
pub type Millimeters = sailing.Millimeters
pub type Kilograms = sailing.Kilograms
pub type Offset = sailing.Offset
pub type MomentLimit = sailing.MomentLimit
pub type End = sailing.End
pub type Lane = sailing.Lane
pub type Vehicle = sailing.Vehicle
pub type Description = sailing.Description
pub type Sailing = sailing.Sailing
pub type InvalidSailing = sailing.InvalidSailing
