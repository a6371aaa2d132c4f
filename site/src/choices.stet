// What the host has chosen, and the plan that follows from it.
import ./rules/plan { Plan }
import ./rules/setup { Setup }

pub var chosen = Setup.sample()

pub live names = @chosen.roster.names
pub live players = @chosen.roster.count()
pub live planned = Plan(@players, @chosen.format, @chosen.evening)
