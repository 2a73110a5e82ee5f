// Prices satellite imagery orders by ground area. Build a `Night`, and call its `price`.
pub module

import ./src/bills
import ./src/charges
import ./src/grid
import ./src/images
import ./src/nights
import ./src/orders
import ./src/ownership
import ./src/polygons
import ./src/prices
import ./src/purchases
import ./src/scenes

// What a night is made of.
pub type Night = nights.Night
pub type Order = orders.Order
pub type Holding = ownership.Holding
pub type Image = images.Image
pub type Scene = scenes.Scene
pub type Resolution = scenes.Resolution
pub type Meters = scenes.Meters

// Its prices.
pub type PriceList = prices.PriceList
pub type AreaTier = prices.AreaTier
pub type AreaTiers = prices.AreaTiers
pub type ResolutionBand = prices.ResolutionBand
pub type ResolutionBands = prices.ResolutionBands
pub type FreshnessBand = prices.FreshnessBand
pub type FreshnessBands = prices.FreshnessBands
pub type CellSize = prices.CellSize
pub type SquareKm = prices.SquareKm
pub type Multiplier = prices.Multiplier
pub type Money = prices.Money
pub type Price = prices.Price

// What pricing it returns, or fails with.
pub type Bill = bills.Bill
pub type CellCounts = bills.CellCounts
pub type Charge = bills.Charge
pub type Cost = charges.Cost
pub type Problem = nights.Problem

// Ground.
pub type Polygon = polygons.Polygon
pub type Point = polygons.Point
pub type Coordinate = grid.Coordinate
pub type Row = grid.Row
pub type Cell = grid.Cell
pub type Region = grid.Region
pub type Run = grid.Run
pub type Bounds = grid.Bounds

// Returns a holding for each charge of these bills, to add to the holdings of later nights.
pub fn new_holdings(priced: [Bill]) -> List<Holding> {
  claim purchases.are_granted(result, priced)
  claim every customer: Text, image: Image?, cell: Cell {
    ownership.is_held(result, customer, image, cell)
      == purchases.is_billed(priced, customer, image, cell)
  }

  purchases.new_holdings(priced)
}
