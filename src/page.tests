// The other tests use this where the format doesn't matter.
pub const a4_in_color = Format { paper: :a4, style: :color }
