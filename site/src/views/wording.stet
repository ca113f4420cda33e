// How times are written.
import ../rules/recording { minute }

// Minutes and seconds since power-on.
pub fn clock(at: Int) -> Text { "{at / minute}:{(at / 1000 % 60).zero_pad(2)}" }

pub fn lapse(milliseconds: Int) -> Text {
  if milliseconds < 1000 { return "{milliseconds} ms" }
  if milliseconds % minute == 0 { return "{milliseconds / minute} min" }
  if milliseconds % 1000 == 0 { return "{milliseconds / 1000} s" }
  "{(F64(milliseconds) / 1000.0).to_fixed(2)} s"
}

expect [0, 65_999, 5_399_000].map(clock) == ["0:00", "1:05", "89:59"]
expect [999, 1000, 1234, 120_000].map(lapse) == ["999 ms", "1 s", "1.23 s", "2 min"]
