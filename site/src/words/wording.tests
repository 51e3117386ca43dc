import ../rules/drift { life_story }

test "no two facts are put in the same words" {
  all = Fact.all.map(wording)
  expect Set.of(all.map(words => Text(words.summary))).size == all.size
  expect Set.of(all.map(words => Text(words.assumed))).size == all.size
  expect Set.of(all.map(words => Text(words.news))).size == all.size
}

test "her words for a fact that has come back say so, and not that it went on" {
  for fact in Fact.all {
    words = wording(fact).again.lower_ascii()
    expect words.contains("again") or words.contains("back")
    expect not ["still", "same", "as ever", "as before"].any(word => words.contains(word))
  }
}

// A slip here would have your picture show one fact, or your letter assume it, while the rules went
// by another.
test "a fact's summary, and the line that assumes it, name that fact and no other" {
  fact = each(Fact.all)
  (summary, assumed) = (wording(fact).summary.lower_ascii(), wording(fact).assumed.lower_ascii())
  expect Fact.all.filter(other => summary.contains(cues(other).0)) == [fact]
  expect Fact.all.filter(other => assumed.contains(cues(other).1)) == [fact]
}

// Once a fact is over she denies it, your picture strikes it out, and the visit marks it wrong. So
// its words have to be over too, whatever has come next.
test "a fact's summary, and the line that assumes it, are true while it holds and at no other time" {
  fact = each(Fact.all)
  expect true_during(wording(fact).summary, other => cues(other).0) == [fact]
  expect true_during(wording(fact).assumed, other => cues(other).1) == [fact]
}

// She can't help denying the whole of a line, so no part of it may stay true.
test "no part of a line that assumes a fact outlasts the fact" {
  expect Fact.all.filter(
    fact => lasting.any(((phrase, _)) => wording(fact).assumed.lower_ascii().contains(phrase))
  ) == []
}

// The ways in which you begin to say how you believe things are.
const supposings: List<Text> = [
  "I suppose",
  "I expect",
  "I dare say",
  "No doubt",
  "I take it",
  "I know",
  "I picture",
  "I think of",
  "I hate to think of",
  "I worry about",
]

// A hope, a cheer or a piece of advice can't go out of date, so to deny one is to give bad news.
// And when a trouble ends, the hope has come true.
fn only_supposes(line: Str) -> Bool {
  supposings.any(opening => line.starts_with(opening))
    and not [". ", "hope", "wish", "glad"].any(more => line.contains(more))
}

test "a line that she may deny, on a trouble or on someone that she loves, only says how things are" {
  stories = List.filled_by(60, seed => life_story(seed))
  delicate = Fact.all
    .filter(fact => fact.tone == :sore or fact.topic is :heart | :young)
    .filter(fact => stories.any(lives => lives.any(it => it.has(fact)) and not lives[40].has(fact)))
  expect delicate.size == 37
  expect delicate.filter(fact => not only_supposes(wording(fact).assumed)) == []
}

// The facts under which all that the words say is so.
fn true_during(words: Str, cue_of: fn(Fact) -> Text) -> List<Fact> {
  var phrases = Map.of(Fact.all, fact => (cue_of(fact), List.filled(1, fact)))
  for (phrase, facts) in lasting { phrases[phrase] = facts }
  text = words.lower_ascii()
  Fact.all.filter(
    fact => phrases.all((phrase, facts) => facts.has(fact) or not text.contains(phrase))
  )
}

// What stays true of her from one fact to the next. Any other cue is true of its own fact alone. If
// you add a fact, add it to each of these that it leaves standing.
const lasting: List<(Text, List<Fact>)> = [
  ("glad of it", [:single, :alone]),
  ("married to tom", [:married, :strained, :mended]),
  ("love to tom", [:courting, :married, :strained, :mended]),
  ("held on", [:mended, :widowed]),
  ("barely speaking", [:strained, :parted]),
  ("parted", [:parted, :alone, :ruth, :nursing_ruth]),
  ("widow", [:widowed, :alone, :ruth, :nursing_ruth]),
  ("without tom", [:parted, :widowed, :alone]),
  ("living with ruth", [:ruth, :nursing_ruth]),
  ("love to ruth", [:ruth, :nursing_ruth]),
  ("no children", [:childless, :longing, :apprentice, :apprentice_gone, :saturday_class]),
  ("nobody underfoot", [:childless, :longing, :daughter_gone, :apprentice_gone]),
  ("school", [:schoolgirl, :teenager]),
  ("without danny", [:apprentice_gone, :saturday_class]),
  ("spectacles", [:spectacles, :ill, :grey, :white]),
  ("for good", [:rooted, :come_here]),
  ("home is there", [:rooted, :come_here]),
]

// The phrases that carry the meaning of a fact's summary, and of the line that assumes it.
table cues(fact: Fact) -> (Text, Text) {
  :porridge_bowls   => ("porridge", "porridge")
  :salt_bowls       => ("salt", "salts")
  :tea_bowls        => ("tea bowls", "tea bowls")
  :soup_bowls       => ("soup", "soup")
  :fruit_bowls      => ("fruit", "peaches")
  :mixing_bowls     => ("mixing", "beats its eggs")
  :bread_bowls      => ("bread", "bread")

  :red_clay         => ("red earthenware", "red under our nails")
  :stoneware        => ("stoneware", "stoneware")
  :porcelain        => ("porcelain", "porcelain")
  :river_clay       => ("river", "river")
  :black_clay       => ("ironsand", "black sand")
  :scraps           => ("scraps", "scraps")

  :honey            => ("honey", "honey")
  :tenmoku          => ("tenmoku", "black and shining")
  :celadon          => ("celadon", "celadon")
  :cobalt           => ("cobalt", "in blue")
  :wood_ash         => ("apple-ash", "in ash")
  :tin_white        => ("tin white", "white bowls")
  :copper_red       => ("copper red", "copper red")

  :bakery           => ("bakery", "bakery")
  :orchard          => ("orchard", "your orchard")
  :villa            => ("villa", "damp")
  :caravan          => ("caravan", "caravan")
  :valley           => ("valley", "valley")
  :beach            => ("beach", "tide")

  :single           => ("nobody yet", "heart-whole")
  :pining           => ("married man", "can’t be named")
  :courting         => ("walking out", "firewood stage")
  :married          => ("no quarrels", "as you began")
  :strained         => ("with tom, but", "that easter")
  :mended           => ("happy again", "your dancing")
  :parted           => ("lonely", "long evenings")
  :widowed          => ("mourning", "miss tom")
  :alone            => ("alone", "quiet groove")
  :ruth             => ("easy life", "much like another")
  :nursing_ruth     => ("nursing", "appointments")

  :childless        => ("no hurry", "you sailed with")
  :longing          => ("longing", "prams")
  :baby             => ("baby", "babe in arms")
  :schoolgirl       => ("little anna", "little anna")
  :teenager         => ("slamming", "door-slamming")
  :daughter_gone    => ("not writing", "as they did")
  :daughter_potting => ("next wheel", "next wheel")
  :grandson         => ("grandson", "great-aunt")
  :apprentice       => ("apprentice", "learning the trade")
  :apprentice_gone  => ("missing danny", "danny’s share")
  :saturday_class   => ("saturday", "saturday")

  :plait            => ("plait", "plait")
  :cropped          => ("cropped", "short hair")
  :sunburnt         => ("sunburnt", "brown")
  :spectacles       => ("resented", "sulking")
  :ill              => ("treatment", "treatment days")
  :grey             => ("gone grey", "grey")
  :white            => ("white-haired", "white hair")

  :for_use          => ("for using", "for using")
  :for_art          => ("are art", "artist")
  :for_money        => ("a living", "grocer’s bill")
  :for_protest      => ("protest", "the cause")
  :for_nothing      => ("can’t see the point", "wonder why")
  :for_prayer       => ("prayer", "prayers")

  :unforgiven       => ("won’t forgive", "barrow rankles")
  :forgotten        => ("never thinks", "hardly crosses")
  :missed           => ("misses father", "miss father")
  :echoed           => ("turning into", "father’s voice")
  :forgiven         => ("has forgiven", "made your peace")

  :back_soon        => ("year or two", "keeping your wheel oiled")
  :homesick         => ("sick for home", "devon rain")
  :some_day         => ("some day", "some day")
  :rooted           => ("letters will do", "letters will do")
  :afraid           => ("afraid", "unused ticket")
  :come_here        => ("come to her", "the fare")
}
