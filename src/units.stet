// How the protocol writes numbers: an angle in degrees to 3 decimals, and a time in seconds to 6.

type Thousandths = Decimal(3)
pub type Millionths = Decimal(6)

pub fn degrees(angle: Int) -> Text { Thousandths.units(angle).text() }

pub fn seconds(time: Duration) -> Text { Millionths.units(time.micros()).text() }

pub fn parse_angle(text: Str) -> Int? { (try Thousandths.read(text)).units }

pub fn parse_seconds(text: Str) -> Duration? { (try Millionths.read(text)).units * 1us }
