// The game that's being played.
import ./voyage { Voyage }

pub var voyage = Voyage(1)
pub live game = @voyage.game
