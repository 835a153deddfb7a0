// Converts the volume at an endpoint to the sample's concentration.
import json { Json }
import sql { Row }
import ./curve { Milliliters, Volume }

pub type MolesPerLiter = Decimal(9)
pub type Concentration = MolesPerLiter where 0 < it <= 1000
pub type Aliquot = Milliliters where 0 < it <= 1000
pub type Moles = Int where 1 <= it <= 100

// How many moles of each take part in the reaction.
pub data Reaction { analyte_moles: Moles, titrant_moles: Moles }
pub Reaction is Json
pub Reaction is Row

// Returns none if the answer is outside a Concentration's range, which no real solution is.
pub fn Reaction.concentration(
  self,
  titrant: Concentration,
  endpoint: Volume,
  aliquot: Aliquot,
) -> Concentration? {
  spec added = titrant.units * endpoint.units * @analyte_moles
  spec per_unit = aliquot.units * @titrant_moles

  claim never panics

  // The amounts of titrant and analyte balance, to within half of the result's last place.
  claim if result is some(analyte) {
    (2 * analyte.units - 1) * per_unit <= 2 * added < (2 * analyte.units + 1) * per_unit
  }

  // There's an answer unless it would round to 0, or to more than 1000 mol/L.
  claim (result is not none) == (per_unit <= 2 * added < (2 * 1_000_000_000_000 + 1) * per_unit)

  numerator = i128(titrant.units) * endpoint.units * @analyte_moles
  denominator = aliquot.units * @titrant_moles
  units = try Int.of((2 * numerator + denominator) / (2 * denominator))
  Concentration.of(MolesPerLiter.units(units))
}
