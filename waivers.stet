// Settles the severity of a tool's findings under nested regions, groups of codes and waivers.

pub module

import ./rules/codes
import ./rules/regions

pub type Location = regions.Location
pub type Lines = regions.Lines
pub type Region = regions.Region
pub type Selector = codes.Selector
pub type Group = codes.Group
