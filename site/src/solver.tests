import ./field { Field }
import ./helpers { between }
import ./words

const sample = Field("SALT MOLE DUNE")

expect shortest_plan(sample, sample, 0)?.size == 0
expect shortest_plan(sample, Field("MALT SOLE DUNE"), 9) == [between((0, 0), (1, 0))]

test "a plan may use all of the limit, and no more" {
  expect shortest_plan(sample, Field("SALE MOLT DUNE"), 1)?.size == 1
  expect shortest_plan(sample, Field("SALE MOLT DUNE"), 0) is none
}

test "there's no plan for letters that nobody carries, or for another number of caravans" {
  expect shortest_plan(sample, Field("SALT MOLE TUNE"), 9) is none
  expect shortest_plan(sample, Field("SALT MOLE DUNE DUNE"), 9) is none
}

// A plain breadth-first search over text, which shares nothing with the solver but the word list.
fn distances_from(start: Str) -> Map<Text, Int> {
  listed = Set.of(words.all())
  var distances = Map<Text, Int>(), queue = Deque<Text>()
  distances[start] = 0
  queue.push_back(start)
  while queue.pop_front() is some(text) {
    for i in 0..text.size {
      for j in 0..i {
        if text[i] == ' ' or text[j] == ' ' or i / 5 == j / 5 { continue }
        var letters: List<u8> = (copy text).into_bytes()
        letters.swap(i, j)
        next = letters.utf8_lossy()
        if distances.has(next) or not next.split(' ').list().all(word => listed.has(word)) {
          continue
        }

        distances[next] = distances[text] + 1
        queue.push_back(next)
      }
    }
  }

  distances
}

test "plans are as short as a plain search finds, to every field that can be reached" {
  start = each("SALT MOLE DUNE", "SILK GOLD MINT")
  distances = distances_from(start)
  expect distances.size > 5
  for orders, distance in distances {
    expect shortest_plan(Field(start), Field(orders), 30)?.size == distance
  }
}
