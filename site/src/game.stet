// The house that's being played, and the moves that change it.
import ./rules/bracing { Bracing }
import ./rules/houses { houses }

pub var bracing = Bracing(houses[0])
