// Inputs are kept as exact decimals, so that a study is shown just as it was given.

pub type Tenths = Decimal(1)
pub type Hundredths = Decimal(2)
pub type Thousandths = Decimal(3)
