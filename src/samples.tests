// The bodies that tests send. A chip or a board is usually saved under its name here.

// Adds a member to a JSON object.
pub fn with_member(object: Str, name: Str, value: Str) -> Text {
  "{object[..object.size - 1]},\"{name}\":{value}\}"
}

// ## README's chip, and boards that use it

pub const dc1: Str = `{"reference_hz":594000000,"dividers":[4,8,22],"minimums":{"horizontal":{"front_porch":16,"sync":32,"back_porch":16},"vertical":{"front_porch":3,"sync":5,"back_porch":6}}}`

pub fn dc1_with(maximums: Str) -> Text { with_member(dc1, "maximums", maximums) }

pub const bare: Str = `{"chip":"dc1"}`

// README's board, but with no limit on the error.
pub const lcd: Str = `{"chip":"dc1","pixel_clock_hz":{"min":26400000,"max":46800000},"maximums":{"horizontal":{"total":1200},"vertical":{"total":650}}}`

pub fn lcd_within(limit: Str) -> Text { with_member(lcd, "max_error_millihertz", limit) }

// README's board.
pub const kiosk: Text = lcd_within("100")

// ## A chip for full HD

// It can drive 1080p60 exactly, with its standard totals of 2200 by 1125.
pub const hd1: Str = `{"reference_hz":594000000,"dividers":[4,8,22],"minimums":{"horizontal":{"front_porch":88,"sync":44,"back_porch":48},"vertical":{"front_porch":4,"sync":5,"back_porch":6}}}`

pub const full_hd: Str = `{"width":1920,"height":1080,"refresh_hz":60}`
