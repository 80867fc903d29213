// The stripes of yard 1, in which most tests are played.
import ./geometry { Point }

pub const red_yoke = "Navy pullover, red yoke"
pub const red_ribs = "Navy pullover, red ribs"
pub const red_hem = "Navy pullover, red hem"
pub const navy_sleeve = "Navy pullover, sleeve"
pub const navy_waist = "Navy pullover, waist"
pub const teal_chest = "Teal sweater, chest"
pub const mustard_sleeve = "Teal sweater, mustard sleeve"
pub const mustard_hem = "Teal sweater, mustard hem"
pub const cardigan_hem = "Grandmother’s cardigan, hem"

// One shortest way through it gains 13, 11 and 6 lengths.
pub const first_route: List<Text> = [red_yoke, teal_chest, navy_sleeve]

// Where the loose threads are at the start, in the picture's own units.
pub const red_yoke_tip = Point { x: 441, y: 462 }
pub const navy_waist_tip = Point { x: 639, y: 519 }
pub const teal_chest_tip = Point { x: 711, y: 475 }
pub const cardigan_chest_tip = Point { x: 153, y: 440 }
pub const cardigan_hem_tip = Point { x: 351, y: 545 }
