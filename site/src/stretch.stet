// Runs of whole millimeters along the slider.

// Both ends are in it, and it's empty if `to` is less than `from`.
pub data Stretch { from: Int, to: Int }

pub fn Stretch.has(self, cut: Int) -> Bool { @from <= cut <= @to }
