import ../rules/facts { Question }

table opening(topic: Topic) -> Str {
  :alibi    => "spent Saturday night "
  :shed     => "has filled the shed with "
  :grudge   => "broods on one thing: "
  :shopping => "last bought "
  :past     => "came here "
}

test "each topic's six answers read differently, and are all about that topic" {
  for topic in Topic.all {
    facts =
      List.filled_by(6, answer => Fact { question: Question { villager: :ned, topic }, answer })
    expect Set.of(facts.map(sentence)).size == 6
    expect Set.of(facts.map(fact => "{finding(fact).caption}")).size == 6
    expect facts.all(fact => sentence(fact).starts_with("Old Ned {opening(topic)}"))
  }
}
