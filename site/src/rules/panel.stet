// A solar panel: what its label says, where it lies, and how its cells are joined into chains.
import json { Json }
import ./chain { Chain, volt }
import ./roof { Area, Square }
import ./shading { Shade, Shadows, Time }

// A chain is two neighboring rows of cells, with one bypass diode across its ends.
pub table Model | chain_count: Int | row_length: Int {
  compact       | 2                | 8
  standard      | 2                | 9
  wide          | 3                | 8
  large         | 3                | 10
}

pub type Hundredths = Decimal(2)
pub type Reading = Hundredths where 0.10 <= it <= 999.99, "Enter a number from 0.1 to 999.99."

// The four figures on the back of a panel: Vmp, Imp, Voc and Isc.
pub data Rating { volts: Reading, amps: Reading, open_volts: Reading, short_amps: Reading }
  where volts <= open_volts and amps <= short_amps

pub type X = Int where 0 <= it < roof.length
pub type Y = Int where 0 <= it < roof.width

// The rows run fore and aft, unless the panel is turned.
pub data Panel { model: Model, rating: Rating, x: X, y: Y, is_turned: Bool }
pub Panel is Json

// These are typical figures, for cells of half a volt and ten amps.
pub table usual_rating(model: Model) -> Rating {
  :compact  => Rating { volts: 16, amps: 10, open_volts: 19.5, short_amps: 10.5 }
  :standard => Rating { volts: 18, amps: 10, open_volts: 22, short_amps: 10.5 }
  :wide     => Rating { volts: 24, amps: 10, open_volts: 29, short_amps: 10.5 }
  :large    => Rating { volts: 30, amps: 10, open_volts: 37, short_amps: 10.5 }
}

fn Rating.voltage(self) -> Int { @volts.units * volt / 100 }

fn Rating.milliamps(self) -> Int { @amps.units * 10 }

pub fn Rating.power(self) -> Int { @voltage() * @milliamps() }

pub fn Model.cell_count(self) -> Int { @chain_count * 2 * @row_length }

pub fn Panel.new(model: Model, x: X, y: Y, is_turned: Bool = false) -> Panel {
  Panel { model, rating: usual_rating(model), x, y, is_turned }
}

pub fn Panel.area(self) -> Area {
  (along, across) = (@model.row_length, @model.chain_count * 2)
  (length, width) = if @is_turned { (across, along) } else { (along, across) }
  Area { left: @x, top: @y, right: @x + length, bottom: @y + width }
}

// This only keeps the panel's corner on the roof. A layout decides where the whole of it fits.
pub fn Panel.moved_by(self, dx: Int, dy: Int) -> Panel {
  Panel { ..self, x: (@x + dx).clamp(0, roof.length - 1), y: (@y + dy).clamp(0, roof.width - 1) }
}

// A quarter turn about its middle.
pub fn Panel.turned(self) -> Panel {
  area = @area()
  shift = ((area.right - area.left) - (area.bottom - area.top)) / 2
  Panel { ..@moved_by(shift, -shift), is_turned: not @is_turned }
}

fn Panel.cell(self, row: Int, place: Int) -> Square {
  if @is_turned {
    Square { x: @x + row, y: @y + place }
  } else {
    Square { x: @x + place, y: @y + row }
  }
}

// One chain's cells, in the order that the current meets them: out along a row and back by the
// next.
pub fn Panel.chain_cells(self, chain: Size) -> List<Square> {
  claim every cell in result {
    2 * chain <= (if @is_turned { cell.x - @x } else { cell.y - @y }) <= 2 * chain + 1
  }

  length = @model.row_length
  List.filled_by(2 * length, step => {
    if step < length { @cell(2 * chain, step) } else { @cell(2 * chain + 1, 2 * length - 1 - step) }
  })
}

// Every cell of a panel belongs to exactly one chain, and no chain strays off its panel.
pub proof fn one_chain_for_each_cell(panel: Panel, square: Square) {
  spec chains = panel.model.chain_count
  claim panel.area().has(square) == any chain in 0..chains { panel.chain_cells(chain).has(square) }
  claim every first in 0..chains {
    every second in 0..first {
      not (panel.chain_cells(first).has(square) and panel.chain_cells(second).has(square))
    }
  }

  // The cell's row says which chain has it, and how far along.
  if panel.area().has(square) {
    (dx, dy) = (square.x - panel.x, square.y - panel.y)
    (row, place) = if panel.is_turned { (dx, dy) } else { (dy, dx) }
    step = if row % 2 == 0 { place } else { 2 * panel.model.row_length - 1 - place }
    prove panel.chain_cells(row / 2)[step] == square
  }
}

fn Panel.cell_milliamps(self, cell: Square, shadows: Shadows, time: Time) -> Int {
  claim result == modeled_milliamps(@rating, shadows.at(cell), time)

  @rating.milliamps() * time.sun * shadows.at(cell).lets_through / (100 * 100)
}

pub fn Panel.darkest_cell(self, index: Size, shadows: Shadows) -> Square {
  claim @chain_cells(index).has(result)
  claim every cell in @chain_cells(index) {
    shadows.at(result).lets_through <= shadows.at(cell).lets_through
  }

  @chain_cells(index).min_by(cell => shadows.at(cell).lets_through) else panic("a chain has cells")
}

// The model as README.md gives it. It repeats the figures, so that a slip in a table is caught.
pub spec fn modeled_milliamps(rating: Rating, shade: Shade, time: Time) -> Int {
  sunlit = if time == :noon { rating.amps.units * 10 } else { rating.amps.units * 5 }
  match shade {
    :clear => sunlit
    :light => sunlit * 7 / 10
    :medium => sunlit * 4 / 10
    :deep => sunlit / 10
  }
}

// A chain has an equal share of the label's voltage, and the current of its darkest cell.
pub spec fn Panel.is_modeled_by(
  self,
  index: Size,
  chain: Chain,
  shadows: Shadows,
  time: Time,
) -> Bool {
  cells = @chain_cells(index)
  chain.voltage * @model.chain_count * 100 == @rating.volts.units * volt
    and every cell in cells {
      chain.limit <= modeled_milliamps(@rating, shadows.at(cell), time)
    }
    and any cell in cells {
      chain.limit == modeled_milliamps(@rating, shadows.at(cell), time)
    }
}

pub fn Panel.lit_chain(self, index: Size, shadows: Shadows, time: Time) -> Chain {
  claim @is_modeled_by(index, result, shadows, time)

  Chain {
    voltage: @rating.voltage() / @model.chain_count,
    limit: @cell_milliamps(@darkest_cell(index, shadows), shadows, time),
  }
}

pub fn Panel.lit_chains(self, shadows: Shadows, time: Time) -> List<Chain> {
  List.filled_by(@model.chain_count, index => @lit_chain(index, shadows, time))
}
