// The size and the style that all the views share.
import extra/tui { Style }

// Every view is laid out for this size. A larger window leaves the rest blank.
pub const width = 80
pub const height = 24

pub const muted = Style { dim: true }
