// Spreads small jobs over the cores, if there are enough of them to pay for starting threads.
import parallel

const fewest_for_threads = 128

pub inline fn filled_by<T>(count: Size, job: pure fn(Int) -> T) -> List<T> {
  if count < fewest_for_threads {
    List.filled_by(count, job)
  } else {
    parallel.filled_by(count, job)
  }
}
