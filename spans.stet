// Numbers written as ranges, as in "1-2, 5, 7-9".

// The numbers from first to last, with both included.
type Span { first: Int, last: Int }

Span is Shown {
  fn text(self) -> Text {
    if @first == @last { "{@first}" } else { "{@first}-{@last}" }
  }
}

// Lists numbers from the lowest up, with a range for each run of consecutive ones.
pub fn list(numbers: [Int]) -> Text { spans_of(numbers).map(span => "{span}").join(", ") }

fn spans_of(numbers: [Int]) -> List<Span> {
  // No number is left out, and no span takes in one that wasn't given.
  claim every number in numbers {
    any span in result { span.has(number) }
  }

  claim every span in result {
    every number: Int {
      if span.has(number) { numbers.has(number) }
    }
  }

  sorted = numbers.sorted()
  var spans = List<Span>()
  for at, number in sorted {
    invariant every done in sorted[..at] {
      any span in spans { span.has(done) }
    }

    // No span is empty, so one that's extended has its new last number.
    invariant every span in spans { span.first <= span.last }

    if edit spans.last() is some(span) and span.last.checked_add(1) == number {
      span.last = number
    } else {
      spans.push(Span { first: number, last: number })
    }

    // Either way the last span has this number, so the proof needn't search for the one that does.
    prove spans[spans.size - 1].has(number)
  }

  spans
}

spec fn Span.has(self, number: Int) -> Bool { @first <= number <= @last }
