// Ages a wall with drips that dissolve, carry and deposit the user's substances.

pub module

import ./parts/chemistry
import ./parts/wall

pub type Chemistry = chemistry.Chemistry
pub type Fraction = chemistry.Fraction
pub type Material = chemistry.Material
pub type Rule = chemistry.Rule
pub type TableError = chemistry.TableError

pub type Area = wall.Area
pub type Length = wall.Length
pub type Wall = wall.Wall
pub type WallError = wall.WallError
