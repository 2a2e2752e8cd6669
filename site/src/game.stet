// The state of the game in progress.
import ./championship
import ./run { Run }

pub var fixture = championship.fixtures[0]
pub var attempt = Run(championship.fixtures[0].round)

pub live carried = @attempt.field()
pub live orders = @attempt.round.orders
