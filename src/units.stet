// Lengths as they're written. The last place of each is one of the instrument's units.
pub type HeightMeters = Decimal(5)
pub type DistanceMeters = Decimal(2)
pub type Millimeters = Decimal(2)
