// Long lists come in pages, from newest to oldest.
import server/http

type PageSize = Int where 1 <= it <= 200

// `before` is the previous page's `next`.
pub data Paging is http.Query { before: Size?, limit: PageSize = 50 }

pub data Page { numbers: List<Size>, next: Size? }

// Picks one page from some numbers, which may be in any order.
pub fn Paging.pick(self, numbers: [Size]) -> Page {
  earlier = numbers.filter(number => @before is not some(end) or number < end).sorted()
  latest = earlier.last_items(@limit)
  Page {
    numbers: latest.reversed(),
    next: if earlier.size > latest.size { latest[0] } else { none },
  }
}

// Picks one page from the numbers 1 to `count`.
pub fn Paging.count_down_from(self, count: Size) -> Page {
  last = if @before is some(end) { min(count, max(end - 1, 0)) } else { count }

  // One more than a page's worth shows whether there's another page.
  @pick(List.filled_by(min(last, @limit + 1), back => Size(last - back)))
}
