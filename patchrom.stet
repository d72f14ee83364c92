// A 16-bit processor whose firmware is permanent, but can still be corrected.

pub module

import ./core/firmware
import ./core/isa

pub type RegisterNumber = isa.RegisterNumber

pub type Op = isa.Op
pub type Firmware = firmware.Firmware
pub type BadImage = firmware.BadImage

// Returns the bytes of an image that has these instructions and tables, one after another.
pub fn assemble(parts: [List<u16>]) -> List<u8> { firmware.assemble(parts) }
