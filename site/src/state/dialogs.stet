// Which dialog is open. Opening one takes the place of the other.
import ../sheet { Id }

// The solver is open on one dimension.
pub type Dialog = solver(Id) | share_tolerance

pub var shown: Dialog? = none

pub fn open(dialog: Dialog) { @shown = dialog }

pub fn close() { @shown = none }
