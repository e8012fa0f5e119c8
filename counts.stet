// Counts of events, which only a run of centuries could fill.

internal inline fn counted(count: Size) -> Size { Size.of(count + 1) else count_is_full() }

internal fn count_is_full() -> never { panic("too many events to count") }
