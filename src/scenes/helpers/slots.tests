// Small values for tests to generate, so that their steps often meet.
import /src/shop

pub type Few = Int where 1 <= it <= 4

// Where a plate may lie in a shop.
pub data Slot { status: shop.Status, number: Few }

pub fn Slot.path(self) -> Path { "shop/{@status.name}/{@number}" }
