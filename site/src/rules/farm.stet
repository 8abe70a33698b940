// All that's saved about a farm.
import json { Json }
import ./calendar { Calendar }
import ./ledger { Ledger }

pub data Season { calendar: Calendar, ledger: Ledger = Ledger() }

// The seasons are oldest first.
pub data Farm { name: Text, seasons: List<Season>, is_sample: Bool = false } where seasons.size > 0

pub Season is Json
pub Farm is Json
