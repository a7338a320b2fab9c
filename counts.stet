// A load's running counts. Nothing limits how many messages it's given, so a count that passes 2^56
// is the one panic that isn't ruled out.

pub inline fn plus(count: Size, more: Size) -> Size { Size.of(count + more) else count_is_full() }

pub fn count_is_full() -> never { panic("a load's count has passed 2^56") }
