// What the tests expect the screens to say. It's written out apart from the code that says it.
pub const menu_keys = "↑↓ choose  Enter play  b best parade  v watch a solution  ? rules  q quit"
pub const request = "80 by 24 is needed. Please enlarge the window."
pub const refusal = "You'd lose your own turns. Press Shift-T to drop them and take over."
pub const notice = "The save was damaged, so it was kept as damaged-1.json."
