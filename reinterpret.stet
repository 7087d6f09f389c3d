// Decides whether the bytes of one layout can be viewed as another without checking each value.

pub module

import ./integer
import ./layout

pub type Alignment = layout.Alignment

pub type Layout = layout.Layout
pub type Case = layout.Case
pub type Packing = layout.Packing
pub type LayoutError = layout.LayoutError
pub type Integer = integer.Integer
pub type ByteOrder = integer.ByteOrder
pub type Interval = integer.Interval

// These are little-endian. For the other order, write `uint32.big_endian()`.
pub const uint8: Integer = Integer { size: 1 }
pub const uint16: Integer = Integer { size: 2 }
pub const uint32: Integer = Integer { size: 4 }
pub const uint64: Integer = Integer { size: 8 }
pub const int8: Integer = Integer { size: 1, is_signed: true }
pub const int16: Integer = Integer { size: 2, is_signed: true }
pub const int32: Integer = Integer { size: 4, is_signed: true }
pub const int64: Integer = Integer { size: 8, is_signed: true }

// The values from low to high, including both.
pub fn between(low: i128, high: i128) -> Interval { Interval { low, high } }

pub fn exactly(value: i128) -> Interval { between(value, value) }
