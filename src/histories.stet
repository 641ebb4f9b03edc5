// The stored entries of a branch's history.
import sql { Row }
import ./spots { Spot }

// `moves` counts the times that an import has put it somewhere else.
pub data Entry is Row { id: Int, patch: Text, spot: Spot, moves: Int }
