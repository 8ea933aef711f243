// What stays the same while a program is specialised.

import ../vm/bytecode { Block, Source }
import ./flow { Flow }

// The program's general code, its arrays with each known input as a table, and its control flow.
pub data Terrain { general: [Block], arrays: [Source], flow: Flow }
