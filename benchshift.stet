// Write the library here. Stet code can use whatever it marks `pub`, and other languages each
// `export fn`. If only other languages will call it, remove the line `pub module`.

pub module

import ./analysis/warm_up

pub type WarmUp = warm_up.WarmUp
pub type Level = warm_up.Level
