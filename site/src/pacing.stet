// Does a long job a little at a time, so that a large collection doesn't freeze the page.

const most_at_once = 20
const longest_stretch = 40ms

pub fn for_each_paced<T>(items: [T], work: fn(T)) {
  var count = 0, since = Clock.monotonic()
  for item in items {
    if count == most_at_once or Clock.monotonic() - since > longest_stretch {
      await sleep(1ms)
      (count, since) = (0, Clock.monotonic())
    }

    work(item)
    count += 1
  }
}
