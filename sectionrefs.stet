// Expands shorthand references such as "4.2(a)–(c), (f) and 7" into full paths, and compresses
// paths back into shorthand.

pub module

import ./src/style

pub type Style = style.Style
