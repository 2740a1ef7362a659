// How fast the beats go by.

pub table Pace | label: Str | beats_per_second: F32 {
  slow         | "Slow"     | 0.4
  usual        | "Normal"   | 1.25
  fast         | "Fast"     | 4
}
