// How long it has been since the portal's gateway called for any ticket. This isn't saved, because
// a restart counts the silence afresh, and a call that's refused ends it too.
pub locked port Silence = Stopwatch { reset, elapsed }

pub type Stopwatch { started: MonotonicTime }

pub fn Stopwatch.new() -> Stopwatch { Stopwatch { started: Clock.monotonic() } }

fn Stopwatch.reset(edit self) { @started = Clock.monotonic() }
fn Stopwatch.elapsed(self) -> Duration { Clock.monotonic() - @started }
