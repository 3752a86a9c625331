// Sheets for February, where she asks for HEAT and the Mondays are the 4th, 11th, 18th and 25th.

// These fill 23 days. She reads HEAT in the first, and COAT in the second.
pub const heart = "SEND THE BREAD MY HEART DEAR"
pub const coast = "SEND THE BREAD MY COAST DEAR"

// These are delivered: with no other stamp, with Monday word, with Her eyes only, and with both.
pub const coast_paint = "{coast} PAINT"
pub const heat_heart = "SEND THE BREAD MY HEART HEAT HEART"
pub const dear_spoon = "{heart} SPOON"
pub const dear_heart = "{heart} HEART"

// This has Her eyes only, and its Mondays spell DARA, which isn't one of the game's words.
pub const dear_paint = "{heart} PAINT"

// Nor is BLAKE. If it's added, this is delivered with Her eyes only.
pub const dear_blake = "{heart} BLAKE"
