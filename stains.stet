// Ages a wall with drips that dissolve, carry and deposit the user's substances.

pub module

import ./parts/chemistry
import ./parts/ledger
import ./parts/wall
import ./parts/water
import ./parts/weather
import ./parts/weathering

pub type Depth = weather.Depth

pub type Chemistry = chemistry.Chemistry
pub type Fraction = chemistry.Fraction
pub type Material = chemistry.Material
pub type Rule = chemistry.Rule
pub type TableError = chemistry.TableError

pub type Area = wall.Area
pub type DateError = wall.DateError
pub type Length = wall.Length
pub type Wall = wall.Wall
pub type WallError = wall.WallError

pub type Budget = ledger.Budget
pub type Layer = ledger.Layer
pub type Origin = weathering.Origin
pub type Weather = weather.Weather
pub type Weathering = weathering.Weathering
pub type Wetting = water.Wetting
