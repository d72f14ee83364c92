// The instruction set.
//
// An instruction's first word has its opcode in the high byte, and then the numbers of two
// registers, a and b, in four bits each. Some have a second word, n. Fields that an instruction
// doesn't use are ignored. Arithmetic is unsigned, and it wraps at 16 bits, as addresses do.

pub const register_count = 16
pub const address_count = 1 << 16

pub type RegisterNumber = u8 where it < register_count

// The size is in words. An instruction that uses only one register uses a.
pub table Op  | opcode: u8 | size: u8 | registers_used: u8 {
  halt        | 0x00       | 1        | 0
  nop         | 0x01       | 1        | 0
  move        | 0x02       | 1        | 2  // a = b
  add         | 0x03       | 1        | 2  // a = a + b
  subtract    | 0x04       | 1        | 2  // a = a - b
  multiply    | 0x05       | 1        | 2  // a = a * b
  divide      | 0x06       | 1        | 2  // a = a / b, which is a fault if b is 0
  bit_and     | 0x07       | 1        | 2  // a = a & b
  bit_or      | 0x08       | 1        | 2  // a = a | b
  bit_xor     | 0x09       | 1        | 2  // a = a ^ b
  shift_left  | 0x0a       | 1        | 2  // a = a << b, which is 0 if b is 16 or more
  shift_right | 0x0b       | 1        | 2  // a = a >> b, likewise
  here        | 0x0c       | 1        | 1  // a = this instruction's address
  jump_to     | 0x0d       | 1        | 1  // Go to a.
  input       | 0x0e       | 1        | 1  // a = the next input
  output      | 0x0f       | 1        | 1  // Send a.
  set         | 0x10       | 2        | 1  // a = n
  add_n       | 0x11       | 2        | 2  // a = b + n
  load        | 0x12       | 2        | 2  // a = RAM[b + n]
  store       | 0x13       | 2        | 2  // RAM[b + n] = a
  read_rom    | 0x14       | 2        | 2  // a = ROM[b + n], which is a fetch like any other
  jump        | 0x15       | 2        | 0  // Go to n.
  call        | 0x16       | 2        | 1  // a = the next instruction's address, and go to n.
  if_equal    | 0x17       | 2        | 2  // Go to n if a == b.
  if_unequal  | 0x18       | 2        | 2  // Go to n if a != b.
  if_less     | 0x19       | 2        | 2  // Go to n if a < b.
  if_at_least | 0x1a       | 2        | 2  // Go to n if a >= b.
}

// Returns the one or two words of an instruction. Label n, as in `Op.jump.encode(n: 8)`. It's a
// mistake to give anything but 0 for a register or an n that the instruction doesn't use.
pub fn Op.encode(self, a: RegisterNumber = 0, b: RegisterNumber = 0, n: u16 = 0) -> List<u16> {
  require @registers_used >= 1 or a == 0
  require @registers_used == 2 or b == 0
  require @size == 2 or n == 0

  // The chip reads back this instruction, with all that it was given.
  claim result.size == @size and decode(result[0]) == (some(self), a, b)
  claim n == (result.get(1) else 0)

  // It never carries a register that it doesn't use.
  claim if self is :halt | :nop | :jump { result[0] % 256 == 0 }
  claim if self is :here | :jump_to | :input | :output | :set | :call { result[0] % 16 == 0 }

  first = (u16(@opcode) << 8) | (u16(a) << 4) | u16(b)
  if @size == 2 { [first, n] } else { [first] }
}

// Whether n is an address that the instruction may go to.
internal fn Op.has_target(self) -> Bool {
  self is :jump | :call | :if_equal | :if_unequal | :if_less | :if_at_least
}

const ops_by_opcode: List<Op?> =
  List.filled_by(256, opcode => Op.all.first_where(op => op.opcode == opcode))

// Takes an instruction's first word apart. The Op is none if no instruction has that opcode.
internal fn decode(word: u16) -> (Op?, RegisterNumber, RegisterNumber) {
  claim result.0 == op_of(word) and result.1 == word / 16 % 16 and result.2 == word % 16

  (ops_by_opcode[word >> 8], u8((word >> 4) & 15), u8(word & 15))
}

// The instruction whose opcode is this word's high byte.
internal spec fn op_of(word: u16) -> Op? { Op.all.first_where(op => op.opcode == word / 256) }
