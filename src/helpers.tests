// What the tests of several modules share.
import ./ballots { Heading }
import ./input
import ./names { Names }
import ./thread { Post }

// Choices or members with no nicknames.
pub fn named(all: [Str]) -> Names {
  var names = Names.new()
  for name in all { names.add(name, name) }
  names
}

const deadline = "2027-03-12 20:00"

// A thread of posts that are given as (author, text). They're numbered from 1, and are all made at
// the very minute of the tests' usual deadline.
pub fn thread_of(posts: [(Str, Str)]) -> List<Post> {
  posted = input.parse_time(deadline) else panic("it's a time")
  var numbered = List<Post>()
  for index, (author, text) in posts {
    numbered.push(Post { heading: Heading { number: index + 1, author, posted }, text })
  }

  numbered
}

// The same thread, as a file.
pub fn thread_file_of(posts: [(Str, Str)]) -> Text {
  thread_of(posts)
    .map(post => "#{post.heading.number} {post.heading.author}, {deadline}\n  {post.text}\n")
    .join("")
}
