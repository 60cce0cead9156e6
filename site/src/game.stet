// The wedding that's open, and how the player has arranged it.
import ./rules/hex { Hex }
import ./rules/wedding { Wedding }

pub var wedding = Wedding(1)
pub var courtship = @wedding.opening(Hex { q: 1 })
