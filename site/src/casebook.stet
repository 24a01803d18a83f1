// The game that the open case's saved moves lead to. Only this module may generate a family or
// replay a save (package.stet), so it mustn't give out any game but the one in play.
import ./address
import ./rules/family
import ./rules/game { Game, Move }
import ./saving

pub live is_practice = saving.current.is_practice(address.case_number)
pub live is_unread = saving.current.is_unread(address.case_number)

// Finding a case's par takes a moment, so this is kept apart from the moves.
live untouched = Game(family.generate(address.case_number))
live moves = saving.current.moves(address.case_number)

pub live game = @untouched.after(@moves)
pub live stars = saving.current.stars(address.case_number, @untouched)

pub fn record(move: Move) { saving.make(:move(address.case_number, move)) }

pub fn start_over() { saving.make(:fresh_start(address.case_number, @untouched)) }
