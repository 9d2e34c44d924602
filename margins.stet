// Draws random tables that keep every row and column total, and reports where an observed table
// falls among them.

pub module
