// The plan that's on the page, and what follows from it.
import ./plan { Plan }

pub var current = Plan.example()
pub live forecast = @current.forecast()
pub live unthinned = @current.unthinned().forecast()
