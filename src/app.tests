// Only this module can set an App's fields, so these helpers let any test put the game in a state.
import ./screen

pub fn with_life(state: App, life: Life) -> App { App { ..state, life } }

pub fn with_outcome(state: App, outcome: Outcome) -> App { App { ..state, outcome } }

// Returns the text of the smallest screen, with this life in place of the game's own.
pub fn screen_of(state: App, life: Life) -> Text { screen.draw(with_life(state, life), 24).text() }
