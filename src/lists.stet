// Lists the numbers from 0 up to but not including `count`.
pub inline fn indexes(count: Size) -> List<Int> { List.filled_by(count, index => index) }
