import reinterpret { BadValue, Conditions, Layout, Verdict, between, uint16, uint8 }

pub const largest = 1 << 56

pub fn byte() -> Layout { Layout.integer(uint8) }

pub fn flag() -> Layout { Layout.ranged(uint8, [between(0, 1)]) }

pub fn bytes(least: Int = 0, most: Int? = none) -> Layout { Layout.slice(byte(), least, most) }

pub fn conditions_of(verdict: Verdict) -> Conditions {
  :safe_after(conditions) = verdict else panic("it's safe after checks")
  conditions
}

pub fn bad_value(conditions: Conditions) -> BadValue {
  :value(bad) = conditions.counterexample else panic("a value is the counterexample")
  bad
}

pub fn packet() -> Layout {
  item = Layout.record([("on", flag()), ("value", Layout.integer(uint16))])
  Layout.record([
    ("kind", Layout.ranged(uint8, [between(1, 2)])),
    ("id", Layout.integer(uint16)),
    ("items", Layout.slice(item)),
  ])
}
