// Reads the thread file. A post is a heading at the left margin, and the indented lines below it,
// so nothing that a member writes can pass for a heading.
import unicode
import ./ballots { Heading }
import ./input { Mistake }

pub data Post { heading: Heading, text: Text }

pub fn parse(file: [u8]) -> List<Post> {
  claim if succeeds {
    every later in 0..result.size {
      every earlier in 0..later {
        result[earlier].heading.number < result[later].heading.number
      }
    }
  }

  var posts = List<Post>()
  for index, text in input.lines(file) {
    line = index + 1
    if unicode.trim(text).is_empty() { continue }
    if text.get(0) is some(' ' | '\t') {
      edit post = posts.last()
        else fail Mistake { line, message: "this text comes before any post's heading" }
      post.text.add("{text}\n")
      continue
    }

    heading = parse_heading(text) else fail Mistake {
      line,
      message: "expected indented text, or a heading such as #7 Ann Lee, {input.time_example}",
    }

    // A page that was pasted twice, or out of order, would bring back votes that had been changed.
    if posts.last() is some(previous) and heading.number <= previous.heading.number {
      fail Mistake {
        line,
        message: "post #{heading.number} can't follow #{previous.heading.number}",
      }
    }

    posts.push(Post { heading, text: "" })
  }

  posts
}

fn parse_heading(line: Str) -> Heading? {
  (digits, rest) = (try line.strip_prefix("#")).cut(' ')
  (name, time) = (try rest).cut_last(',')
  author = unicode.trim(name)
  if author.is_empty() { return none }
  Heading { number: try digits.parse_digits(10), author, posted: try input.parse_time(try time) }
}
