// The weather that every wall is tried in.
import ../rules/weather { cold_night }

pub var current = cold_night
