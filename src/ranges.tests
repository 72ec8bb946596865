// The ranges that the tests' random inputs are drawn from. Each name has one meaning in every file.

// How many cells there are along a side.
pub type ShortSide = Int where 1 <= it <= 40
pub type MiddlingSide = Int where 2 <= it <= 300
pub type LongSide = Int where 1 <= it <= 600

// A spacing, in tenths.
pub type Tenths = Int where 1 <= it <= 90
pub type FewTenths = Int where 1 <= it <= 30

// An angle in degrees, either way from zero or once round.
pub type Degrees = Int where -180 <= it <= 180
pub type Bearing = Int where 0 <= it < 360

// A snap angle, in hundredths of a radian.
pub type Hundredths = Int where 0 <= it <= 50

// An exaggeration, in quarters or in whole times.
pub type Quarters = Int where 4 <= it <= 4000
pub type Times = Int where 1 <= it <= 1000

// A pointer's coordinate, which may be outside its pane.
pub type Pixel = Int where -200 <= it <= 500

// A pointer's reach in pixels, and a short way on screen in quarters of one.
pub type Reach = Int where 1 <= it <= 20
pub type QuarterPixels = Int where 0 <= it <= 160

// How many steps to page, or notches to turn a wheel.
pub type Few = Int where -6 <= it <= 6
pub type Steps = Int where -70 <= it <= 70
pub type ManySteps = Int where -300 <= it <= 300

// A power, so that cells can be very uneven, slopes very slight and an origin very far off. An
// origin may be up to 1e13 finest spacings away.
pub type FewDigits = Int where 0 <= it <= 7
pub type Digits = Int where 0 <= it <= 13
pub type ManyDigits = Int where 0 <= it <= 20

// How far an axis leans, in ten-thousandths. Two of these stay within the limit on cosines.
pub type Lean = Int where -9 <= it <= 9

// Any other small number, such as a pixel's column or a pane's width in twenties.
pub type Count = Int where 1 <= it <= 40
