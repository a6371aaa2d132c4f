// How a button was pressed, which a browser tells by its count of the clicks in a row.

// Whether it's the second of a double click or a double tap, or a later one.
pub fn is_repeat(click: PointerEvent) -> Bool { click.click_count > 1 }

// Enter and the space bar make a click too, for which the count is 0.
pub fn is_by_key(click: PointerEvent) -> Bool { click.click_count == 0 }
