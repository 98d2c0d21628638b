import ./archive { finished }
import ./stories

test "an ending is found for its own story alone" {
  var endings = Endings()
  endings.add(stories.all[1], fates[2])
  endings = json.decode<Endings>(json.encode(endings))
  expect endings.of(stories.all[1]) == [fates[2]]
  expect endings.of(stories.all[0]).is_empty()
}

test "a story keeps its best hearts, and one that has won none isn't saved" {
  var hearts = BestHearts()
  for won in [1, 2, 0, 1] { hearts.add(stories.all[1], won) }
  hearts.add(stories.all[0], 0)
  expect json.encode(hearts) == `{"best":{"The trumpet":2}}`
}

test "what's won is what was saved, along with what the kept letters show" {
  story = stories.all[0]
  var hearts = BestHearts(), endings = Endings()
  hearts.add(story, 2)
  endings.add(story, fates[3])
  expect Won.of(Correspondence(story), hearts, endings)
    == Won { story, hearts: 2, endings: [fates[3]] }
  expect Won.of(finished([story]).open(story), hearts, endings)
    == Won { story, hearts: 3, endings: [fates[0], fates[3]] }
}
