// Keeps track of the water in each cell, and of how it got there.
import ./lee
import ./wall { Wall }
import ./weather { Weather }

// As floats, 7% of 100 is a hair over 7. Taking this share off keeps that from rounding up to 8.
const float_error = 1e-12

pub type Arrival = rain | runoff

// What water has done to one cell.
pub data Wetting {
  raindrops: Size = 0,  // The drops that have fallen straight onto it.
  runoff: Size = 0,     // The drops that have run or dripped onto it.
  dampness: u16 = 0,    // The water that has soaked in, and that it holds now.
}

pub fn Wetting.has_stayed_dry(self) -> Bool { @raindrops == 0 and @runoff == 0 }

internal spec fn Wetting.drops(self) -> Int { @raindrops + @runoff }

// How one cell takes up water and loses it.
pub data Pores { is_sheltered: Bool, soaks: u16, holds: u16, dries: F64 }

pub type Water {
  pub readonly cells: List<Wetting>,
  pub readonly pores: List<Pores>,
  pub readonly touched_today: List<Bool>,          // By cell, whether any drop has reached it.
  pub readonly at_dawn: ProofOnly<List<Wetting>>,  // The cells as they were when the day began.
}
  claim @cells.size == @pores.size == @touched_today.size == @at_dawn.size
  claim every at, cell in @cells {
    if @pores[at].is_sheltered { cell.raindrops == 0 }
  }
  claim every at, cell in @cells {
    if cell.has_stayed_dry() { cell.dampness == 0 and not @touched_today[at] }
  }
  claim every at, cell in @cells {
    cell.drops() >= @at_dawn[at].drops()
      and @touched_today[at] == (cell.drops() > @at_dawn[at].drops())
  }
  claim every method { identical(@pores, old @pores) }

pub fn Water.new(wall: Wall, weather: Weather) -> Water {
  claim result.shelters_like(wall)

  airing = lee.airing(wall, weather)
  pores = List.filled_by(wall.cells.size, at => pores_of(wall, at, airing[at]))
  cells = List.filled(wall.cells.size, Wetting {})
  Water { cells, pores, touched_today: List.filled(cells.size, false), at_dawn: proof_only(cells) }
}

pub spec fn Water.shelters_like(self, wall: Wall) -> Bool {
  @pores.size == wall.cells.size
    and every at, cell in wall.cells { @pores[at].is_sheltered == cell.is_sheltered }
}

// Says whether a cell is wet enough for a change that needs this dampness. A passing drop leaves
// a film for the rest of the day, even where nothing soaks in.
pub fn Water.is_wet_enough(self, at: Size, needed: u16) -> Bool {
  @cells[at].dampness >= needed or (needed == 1 and @touched_today[at])
}

// Records that a drop has reached a cell, and returns how much of its water soaks in.
pub fn Water.wet(edit self, at: Size, arrival: Arrival, water: u16) -> u16 {
  proved require if arrival is :rain { at < @pores.size and not @pores[at].is_sheltered }

  @touched_today[at] = true
  pores = @pores[at]
  edit cell = @cells[at]
  match arrival {
    :rain => cell.raindrops += 1
    :runoff => cell.runoff += 1
  }

  soaked = min(water, min(pores.soaks, pores.holds - cell.dampness))
  cell.dampness += soaked
  soaked
}

// Starts a new day. The loss is rounded up, or the last few units would never go.
pub fn Water.dry_for_a_day(edit self) {
  claim @at_dawn == old @cells

  @at_dawn = proof_only(@cells)
  for at in 0..@cells.size {
    @touched_today[at] = false
    dampness = @cells[at].dampness
    loss = F64(dampness) * @pores[at].dries * (1.0 - float_error)
    @cells[at].dampness -= u16(loss.ceil().to_int_clamped(0, dampness))
  }
}

// `air` is the share of the open wall's that the cell gets.
fn pores_of(wall: Wall, at: Size, air: F64) -> Pores {
  cell = wall.cells[at]
  material = wall.chemistry.surfaces[cell.material].material
  dries = material.dries * air
  Pores { is_sheltered: cell.is_sheltered, soaks: material.soaks, holds: material.holds, dries }
}
