// The wall that's being worked on.
import ../rules/junctions { Junction }

pub var junction = Junction.corner

pub live sheet = @junction.as_built()

pub fn choose(chosen: Junction) { @junction = chosen }
