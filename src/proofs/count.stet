part of count

// Two threads that differ only in words that are quoted, struck out or code give the same count.
// The tally is written from the poll and the count alone.
pub proof fn covered_words_never_count(poll: Poll, a: [Post], b: [Post]) {
  require a.size == b.size
  require every i in 0..a.size {
    a[i].heading == b[i].heading
      and bold.uncovered(tags.tokenize(a[i].text)) == bold.uncovered(tags.tokenize(b[i].text))
  }

  claim if count(poll, a) returns first and count(poll, b) returns second {
    identical(first, second)
  }

  prove every n in 0..a.size + 1 {
    if count.given(poll, a).reaches(n) and count.given(poll, b).reaches(n) {
      identical(count.given(poll, a).after(n).so_far, count.given(poll, b).after(n).so_far)
        and identical(count.given(poll, a).after(n).roll, count.given(poll, b).after(n).roll)
    }
  }
}
