// Adds to one of a load's running counts. Nothing limits how many messages a load is given, so a
// count that passes 2^56 here is the one panic that isn't ruled out.
pub inline fn add(edit count: Size, more: Size) { count += more }
